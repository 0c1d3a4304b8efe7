// Going ashore: the postcard, and the announcement of the next island.
import icons { Icon }
import widgets/dialog
import ./atlas
import ./club
import ./member_cards_dialog { MemberCardsDialog }
import ./postcard
import ./postcard_view { PostcardView }
import ./wording

pub view LandfallDialog(leg: Size, on.close) {
  <PostcardDialog
    leg={leg}
    title="Landfall at {atlas.island(leg).name}!"
    close_label="Sail on"
    on.close={on.close()}
  >
    <p class="announcement">
      <b>"Next, {atlas.island(leg + 1).name}. "</b>
      {wording.announcement(club.voyage, leg + 1)}
    </p>
  </PostcardDialog>
}

// While this is open, it's all that the browser prints.
pub view PostcardDialog(leg: Size, title: Str, close_label: Str, children: view(), on.close) {
  var is_showing_members = false

  if @is_showing_members {
    <MemberCardsDialog leg={leg} on.close={@is_showing_members = false}/>
  } else {
    <dialog.AlertDialog class="postcard-dialog" aria-label={title} on.close={on.close()}>
      <h2 tabindex="-1" autofocus>{title}</h2>
      <PostcardView card={postcard.of_leg(club.voyage, leg)}/>
      <div class="row">
        children()
        <button class="large end" on.click={@is_showing_members = true}>"Members' cards"</button>
        <button class="large" on.click={Window.print()}>
          <Icon name={icons.printer}/>"Print the postcard"
        </button>
        <button class="primary large" on.click={on.close()}>{close_label}</button>
      </div>
    </dialog.AlertDialog>
  }
}
