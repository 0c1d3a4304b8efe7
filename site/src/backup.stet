// Copying the voyage to a file and back, and starting again.
import browser
import icons { Icon }
import json
import uploads
import widgets/dialog
import widgets/toasts
import ./club
import ./voyage { Voyage }
import ./wording

fn download() {
  Files.download(File([json.encode(club.voyage)], "class-voyage-{club.today}.json"))
}

fn describe(voyage: Voyage) -> Text {
  "a crew of {voyage.crew.listed().size} and {wording.miles(voyage.logbook.miles())}"
}

// A backup that has been read, and is waiting for a yes or a no.
var offered: Voyage? = none

action read_backup(file: File) {
  queue if running

  @offered = json.try_decode<Voyage>(await Files.read_text(file) else "")
  if @offered is none {
    toasts.show("That file isn't a backup of a voyage.", kind: :error)
  }
}

// A question from the file button's own handler would be withdrawn as soon as the button resets.
task ask_to_restore {
  run while @offered is not none

  backup = @offered else return
  detail =
    "It has {describe(backup)}. It will replace the voyage here, which has {describe(club.voyage)}."
  if await dialog.confirm(
    "Restore this backup?",
    detail: detail,
    accept: "Restore",
    is_destructive: true,
  ) {
    club.replace_voyage(backup)
  }

  @offered = none
}

action start_again() {
  skip if running

  detail = "The crew, the logbook and every postcard will be erased from this browser."
  if await dialog.confirm(
    "Erase this voyage?",
    detail: detail,
    accept: "Erase it",
    is_destructive: true,
  ) {
    club.replace_voyage(Voyage())
  }
}

pub view RestoreButton() {
  <uploads.FileButton
    accept=".json"
    multiple={false}
    on.files={for file in value { read_backup(file) }}
  >
    <Icon name={icons.upload}/>
    "Restore a backup"
  </uploads.FileButton>
}

pub view Safekeeping() {
  <section class="card stack">
    <h2>"Safekeeping"</h2>
    <p>"The voyage is kept in this browser and nowhere else, so download a backup now and then."</p>
    <div class="row">
      <button on.click={download()}><Icon name={icons.download}/>"Download a backup"</button>
      <RestoreButton/>
      <button class="ghost" on.click={start_again()}>"Start again"</button>
    </div>
  </section>
}
