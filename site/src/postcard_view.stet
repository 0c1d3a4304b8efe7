// A postcard's two sides, on the screen and on paper.
import locale
import ./atlas
import ./island_art { IslandArt }
import ./member_card { MemberCard }
import ./postcard { Postcard }
import ./sea_art { Boat, Dolphin }
import ./wording

pub view PostcardView(card: Postcard) {
  <article class="postcard">
    <Picture leg={card.leg} has_dolphins={card.mentions.any(it => it.occasions.has(:came_back))}/>
    <div class="back" role="region" aria-label="Message" tabindex="0"><Message card={card}/></div>
  </article>
}

// The class's card gives it the island, the postmark and the opening, but nothing about anyone.
pub view MemberCardView(class_card: Postcard, card: MemberCard) {
  <article class="postcard own">
    <Picture leg={class_card.leg} has_dolphins={card.is_back}/>
    <div class="back" role="region" aria-label="Message" tabindex="0">
      <div class="message">
        <Opening card={class_card} dear={card.name}/>
        <p>
          "You've been part of the crew since {wording.full_stop(locale.date(card.since, :long))}"
        </p>
        if card.is_new { <p>"Welcome aboard!"</p> }
        if card.is_back { <p><mark>"Welcome back!"</mark></p> }
        for count in card.round_numbers { <p>"You came to your {count}th session."</p> }
        for target in card.targets { <p>"You reached your target: “{target.words}”"</p> }
        for moment in card.moments { <p>"{locale.date(moment.day, :long)}: “{moment.words}”"</p> }
        <Signature/>
      </div>
    </div>
  </article>
}

pub view Picture(leg: Size, has_dolphins: Bool = false) {
  live place = atlas.island(leg)

  <svg class="picture" viewBox="0 0 600 400" role="img" aria-label="Greetings from {@place.name}">
    <rect class="sky-{leg % 4}" width="600" height="400"/>
    <circle class="sun" cx={90 + leg * 130 % 400} cy="212" r="62"/>
    <path
      class="cloud"
      d="M40 170q2-20 24-16q10-22 34-8q24-2 24 24zM468 150q2-16 20-13q10-18 30-5q20 0 20 18z"
    />
    <g class="art">
      <rect class="sea" y="226" width="600" height="174"/>
      for (x, y) in [(30, 275), (170, 268), (50, 378), (250, 382), (540, 380)] key x {
        <path class="ripple" d="M{x} {y}q6 6 12 0q6 6 12 0"/>
      }
    </g>
    <g transform="translate(385 318) scale(1.45)"><IslandArt place={@place}/></g>
    <g transform="translate(115 345)"><Boat sailors={7} has_bunting={true}/></g>
    if has_dolphins { <Dolphin transform="translate(215 378)"/> }
    <text class="greetings" x="300" y="48">"Greetings from"</text>
    <text class="title" class.long={@place.name.size > 17} x="300" y="108">{@place.name}</text>
  </svg>
}

view Message(card: Postcard) {
  live aboard = card.mentions.map(it => it.name)

  // On the first leg, everyone is a newcomer.
  live newcomers: List<Text> = if card.leg > 0 {
    postcard.names_with(card.mentions, :first_session)
  } else {
    []
  }

  live returners = postcard.names_with(card.mentions, :came_back)
  live milestones = wording.milestones(card.mentions)
  live horizon = wording.horizon(card.horizon)
  live letters =
    (@aboard + @returners + @newcomers + @milestones + @horizon).join(", ").char_count()

  // On paper, a longer message has smaller type.
  <div
    class="message"
    class.crowded={@aboard.size > 16 or @letters > 600}
    class.packed={@letters > 1200}
  >
    <Opening card={card} dear="all"/>
    if not @aboard.is_empty() {
      <p class="aboard"><b>"Aboard: "</b>{wording.full_stop(wording.names(@aboard))}</p>
    }
    if not @returners.is_empty() {
      <p class="returns"><mark>"Welcome back, {wording.names(@returners)}!"</mark></p>
    }
    if not @newcomers.is_empty() {
      <p class="newcomers">"Welcome aboard, {wording.names(@newcomers)}!"</p>
    }
    if not @milestones.is_empty() {
      <p class="milestones"><b>"Three cheers: "</b>{@milestones.join(" ")}</p>
    }
    if not @horizon.is_empty() {
      <p class="horizon"><b>"On the horizon: "</b>{@horizon.join(" ")}</p>
    }
    <Signature/>
  </div>
}

view Opening(card: Postcard, dear: Str) {
  <Stamp card={card}/>
  <p class="salutation">"Dear {dear},"</p>
  <p class="story">"{wording.story(card)} " <i>{atlas.island(card.leg).lore}</i></p>
}

view Signature() {
  <p class="signature">"With love from the whole crew"</p>
}

view Stamp(card: Postcard) {
  <div class="postage">
    <p class="postmark">"Landfall {card.leg + 1}" <time>{locale.date(card.postmark)}</time></p>
    <svg class="stamp" viewBox="-72 -130 152 170" aria-hidden="true"><Boat sailors={0}/></svg>
  </div>
}
