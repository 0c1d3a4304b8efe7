// Choosing a member's card, and reading or printing it.
import icons { Icon }
import widgets/dialog
import ./atlas
import ./bounce { bounce_guard }
import ./club
import ./logbook { MemberId }
import ./member_card { MemberCard }
import ./postcard { Postcard }
import ./postcard_view { MemberCardView }

// It opens at the names and not at a card, since the whole class may be looking.
pub view MemberCardsDialog(leg: Size, on.close) {
  var chosen: MemberId? = none
  live class_card = postcard.of_leg(club.voyage, leg)
  live cards = member_card.of_leg(club.voyage, leg)

  // Another tab may have taken the card away since it was chosen.
  if @cards.first_where(it => it.member == @chosen) is some(card) {
    <OneCard class_card={@class_card} card={card} on.close={@chosen = none}/>
  } else {
    <AllCards
      class_card={@class_card}
      cards={@cards}
      on.choose={@chosen = value}
      on.close={on.close()}
    />
  }
}

// While this is open, the browser prints the cards of those on the list, and nothing else.
view AllCards(class_card: Postcard, cards: List<MemberCard>, on.choose: MemberId, on.close) {
  live title = "Members' cards from {atlas.island(class_card.leg).name}"
  live to_print = member_card.of_listed(club.voyage, cards)

  // A finger that bounces on the way here mustn't show everyone the card whose name is under it.
  live guard = bounce_guard()

  <dialog.AlertDialog class="postcard-dialog" aria-label={@title} on.close={on.close()}>
    <h2 tabindex="-1" autofocus>{@title}</h2>
    <div class="names addressees" inert={@guard.is_up}>
      for card in cards {
        <button class="plain" aria-label="Card for {card.name}" on.click={on.choose(card.member)}>
          <Icon name={icons.mail}/>
          <span>{card.name}</span>
        </button>
      }
    </div>
    if cards.is_empty() { <p class="empty">"Nobody has a card from this island."</p> }
    <div class="print-run">
      for card in @to_print { <MemberCardView class_card={class_card} card={card}/> }
    </div>
    <div class="row">
      if @to_print.size < cards.size {
        <p class="announcement">"Print all leaves out anyone who is off the list."</p>
      }
      <button class="large end" disabled={@to_print.is_empty()} on.click={Window.print()}>
        <Icon name={icons.printer}/>"Print all"
      </button>
      <button class="primary large" on.click={on.close()}>"Back to the postcard"</button>
    </div>
  </dialog.AlertDialog>
}

// While this is open, it's all that the browser prints.
view OneCard(class_card: Postcard, card: MemberCard, on.close) {
  <dialog.AlertDialog class="postcard-dialog" aria-label="For {card.name}" on.close={on.close()}>
    <h2 tabindex="-1" autofocus>"For {card.name}"</h2>
    <MemberCardView class_card={class_card} card={card}/>
    <div class="row">
      <button class="large end" on.click={Window.print()}>
        <Icon name={icons.printer}/>"Print this card"
      </button>
      <button class="primary large" on.click={on.close()}>"Back to the names"</button>
    </div>
  </dialog.AlertDialog>
}
