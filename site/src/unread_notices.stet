// All that the page says about unread texts, and the buttons that download and discard them.
import browser
import icons { Icon }
import widgets/dialog
import ./saving
import ./unread

// This is at the top of the page until a change is saved.
pub view UnreadWarning() {
  if saving.is_unreadable {
    <div class="alert danger row" role="alert">
      <p>"The voyage that was saved here couldn't be read. If you have a backup, restore it."</p>
      <UnreadButtons/>
    </div>
  }
}

// This is on the first screen and under Safekeeping.
pub view UnreadReminder() {
  if not unread.texts.is_empty() {
    <p>
      "This browser still has a voyage that couldn't be read. Someone may be able to repair it."
    </p>
    <UnreadButtons/>
  }
}

// This ends the warning that a save has failed.
pub view DiscardHint() {
  if not unread.texts.is_empty() {
    " Discarding the unread voyage may help, since it takes up room."
  }
}

// The files end in .json, so that one that has been repaired can be restored.
view UnreadButtons() {
  for at, text in reverse unread.texts key at {
    is_latest = at == unread.texts.size - 1
    which: Text = if is_latest { "the unread voyage" } else { "earlier voyage {at + 1}" }
    <div class="row unread">
      <button on.click={Files.download(File([text], "class-voyage-unread-{at + 1}.json"))}>
        <Icon name={icons.download}/>"Download {which}"
      </button>
      <button on.click={ask_to_discard(text)}><Icon name={icons.trash_2}/>"Discard {which}"</button>
    </div>
  }
}

action ask_to_discard(text: Text) {
  skip if running

  detail = "Download it first, since it will be erased from this browser for good."
  if await dialog.confirm(
    "Discard this unread voyage?",
    detail: detail,
    accept: "Discard it",
    is_destructive: true,
  ) {
    unread.discard(text)
  }
}
