// Copying the voyage to a file and back, and starting again.
import browser
import icons { Icon }
import json
import uploads
import widgets/dialog
import widgets/toasts
import ./calendar
import ./club
import ./crew { Problem }
import ./logbook { max_moment_length }
import ./pace { max_pace }
import ./unread_notices { UnreadReminder }
import ./voyage { Voyage }
import ./wording

fn download() {
  Files.download(File([json.encode(club.voyage)], "class-voyage-{calendar.today}.json"))
}

fn describe(voyage: Voyage) -> Text {
  "a crew of {voyage.crew.listed().size} and {wording.miles(voyage.logbook.miles())}"
}

// `what` follows the words "it has", and `advice` is a sentence on how to mend it.
data Obstacle { key what: Text, advice: Text? = none }

// All that stops a backup of this voyage from being restored. A refusal gives only the first.
fn obstacles(voyage: Voyage) -> List<Obstacle> {
  // The prover needs this said, to show that a Restorable meets the requirement on its crew.
  claim if result.is_empty() { voyage.crew.is_sound() }

  var found = List<Obstacle>()
  if voyage.crew.problem() is some(problem) {
    advice = "Put that right under Crew, and then download one."
    found.push(Obstacle { what: explain(problem), advice })
  }

  if voyage.has_absurd_pace() {
    what = "an island whose pace is over {max_pace.with_commas()} miles a week"
    found.push(Obstacle { what })
  }

  if voyage.logbook.has_long_moment() {
    found.push(Obstacle { what: "a proud moment of more than {max_moment_length} letters" })
  }

  found
}

fn explain(problem: Problem) -> Text {
  match problem {
    :no_name => "a member with no name"
    :long_name => "a name of more than {crew.max_name_length} letters"
    :no_target => "a member with no target"
    :long_target => "a target of more than {crew.max_target_length} letters"
    :name_taken(other) => "two members called {other.name}"
  }
}

// club.replace_voyage has requirements of its own, and this is proved to meet them.
type Restorable = Voyage where obstacles(it).is_empty()

// A backup that has been read, and is waiting for a yes or a no.
var offered: Restorable? = none

action read_backup(file: File) {
  queue if running

  text = await Files.read_text(file) else ""
  @offered = none
  backup = json.try_decode<Voyage>(text) else {
    toasts.show("That file isn't a backup of a voyage.", kind: :error)
    return
  }

  if obstacles(backup).first() is some(obstacle) {
    reason = wording.full_stop(obstacle.what)
    toasts.show("That backup can't be restored, since it has {reason}", kind: :error)
  } else {
    @offered = backup
  }
}

// A question from the file button's own handler would be withdrawn as soon as the button resets.
task ask_to_restore {
  run while @offered is not none

  backup = @offered else return
  detail =
    "It has {describe(backup)}. It will replace the voyage here, which has {describe(club.voyage)}."
  if await dialog.confirm(
    "Restore this backup?",
    detail: detail,
    accept: "Restore",
    is_destructive: true,
  ) {
    club.replace_voyage(backup)
  }

  @offered = none
}

action start_again() {
  skip if running

  detail = "The crew, the logbook and every postcard will be erased from this browser."
  if await dialog.confirm(
    "Erase this voyage?",
    detail: detail,
    accept: "Erase it",
    is_destructive: true,
  ) {
    club.replace_voyage(Voyage())
  }
}

pub view RestoreButton() {
  <uploads.FileButton
    accept=".json"
    multiple={false}
    on.files={for file in value { read_backup(file) }}
  >
    <Icon name={icons.upload}/>
    "Restore a backup"
  </uploads.FileButton>
}

pub view Safekeeping() {
  <section class="card stack">
    <h2>"Safekeeping"</h2>
    <p>"The voyage is kept in this browser and nowhere else, so download a backup now and then."</p>
    for obstacle in obstacles(club.voyage) {
      <p class="alert warning" role="alert">
        "This voyage has {obstacle.what}, so a backup of it can't be restored."
        if obstacle.advice is some(advice) { " {advice}" }
      </p>
    }
    <div class="row">
      <button on.click={download()}><Icon name={icons.download}/>"Download a backup"</button>
      <RestoreButton/>
      <button class="ghost" on.click={start_again()}>"Start again"</button>
    </div>
    <UnreadReminder/>
  </section>
}
