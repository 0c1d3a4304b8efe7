// Copying the voyage to a file and back, and starting again.
import browser
import icons { Icon }
import json
import uploads
import widgets/dialog
import widgets/toasts
import ./calendar
import ./club
import ./crew { Problem }
import ./logbook { max_moment_length }
import ./pace { max_pace }
import ./unread_notices { UnreadReminder }
import ./voyage { Voyage }
import ./wording

fn download() {
  Files.download(File([json.encode(club.voyage)], "class-voyage-{calendar.today}.json"))
}

fn describe(voyage: Voyage) -> Text {
  "a crew of {voyage.crew.listed().size} and {wording.miles(voyage.logbook.miles())}"
}

type Restorable = Voyage
  where it.crew.problem() is none and not it.has_absurd_pace() and not it.logbook.has_long_moment()

// A backup that has been read, and is waiting for a yes or a no.
var offered: Restorable? = none

const absurd_pace = "an island whose pace is over {max_pace.with_commas()} miles a week"
const long_moment = "a proud moment of more than {max_moment_length} letters"

fn explain(problem: Problem) -> Text {
  match problem {
    :no_name => "a member with no name"
    :long_name => "a name of more than {crew.max_name_length} letters"
    :no_target => "a member with no target"
    :long_target => "a target of more than {crew.max_target_length} letters"
    :name_taken(other) => "two members called {other.name}"
  }
}

action read_backup(file: File) {
  queue if running

  text = await Files.read_text(file) else ""
  @offered = none
  backup = json.try_decode<Voyage>(text) else {
    toasts.show("That file isn't a backup of a voyage.", kind: :error)
    return
  }

  if backup.crew.problem() is some(problem) {
    reason = wording.full_stop(explain(problem))
    toasts.show("That backup can't be restored, since it has {reason}", kind: :error)
  } else if backup.has_absurd_pace() {
    toasts.show("That backup can't be restored, since it has {absurd_pace}.", kind: :error)
  } else if backup.logbook.has_long_moment() {
    toasts.show("That backup can't be restored, since it has {long_moment}.", kind: :error)
  } else {
    @offered = backup
  }
}

// A question from the file button's own handler would be withdrawn as soon as the button resets.
task ask_to_restore {
  run while @offered is not none

  backup = @offered else return
  detail =
    "It has {describe(backup)}. It will replace the voyage here, which has {describe(club.voyage)}."
  if await dialog.confirm(
    "Restore this backup?",
    detail: detail,
    accept: "Restore",
    is_destructive: true,
  ) {
    club.replace_voyage(backup)
  }

  @offered = none
}

action start_again() {
  skip if running

  detail = "The crew, the logbook and every postcard will be erased from this browser."
  if await dialog.confirm(
    "Erase this voyage?",
    detail: detail,
    accept: "Erase it",
    is_destructive: true,
  ) {
    club.replace_voyage(Voyage())
  }
}

pub view RestoreButton() {
  <uploads.FileButton
    accept=".json"
    multiple={false}
    on.files={for file in value { read_backup(file) }}
  >
    <Icon name={icons.upload}/>
    "Restore a backup"
  </uploads.FileButton>
}

pub view Safekeeping() {
  <section class="card stack">
    <h2>"Safekeeping"</h2>
    <p>"The voyage is kept in this browser and nowhere else, so download a backup now and then."</p>
    if club.voyage.crew.problem() is some(problem) {
      <p class="alert warning" role="alert">
        "This voyage has {explain(problem)}, so a backup of it can't be restored. "
        "Put that right under Crew, and then download one."
      </p>
    }
    if club.voyage.has_absurd_pace() {
      <p class="alert warning" role="alert">
        "This voyage has {absurd_pace}, so a backup of it can't be restored."
      </p>
    }
    if club.voyage.logbook.has_long_moment() {
      <p class="alert warning" role="alert">
        "This voyage has {long_moment}, so a backup of it can't be restored."
      </p>
    }
    <div class="row">
      <button on.click={download()}><Icon name={icons.download}/>"Download a backup"</button>
      <RestoreButton/>
      <button class="ghost" on.click={start_again()}>"Start again"</button>
    </div>
    <UnreadReminder/>
  </section>
}
