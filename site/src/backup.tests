import clock { FakeClock }
import json
import test_tabs { BrowserTab, css, open_tab, role, wait }
import ./fixtures { at_two_palms_cay, day, log_met, march_class, voyage_of }
import ./page_steps {
  add_to_crew, answer, checked_in, choose_backup, headline, member_cards, open_with, rename,
  restore,
}
import ./voyage { Voyage }

with test_tabs

fn at_sea() -> BrowserTab {
  var voyage = voyage_of(["Ada", "Bert"])
  log_met(edit voyage, 0, [1])
  open_with(voyage, "/?screen=logbook")
}

test "a backup moves the voyage to another device" {
  tab = at_sea()
  tab.click("Download a backup")
  file = tab.downloads()[0]
  expect file.name == "class-voyage-2027-03-01.json"

  other = open_tab("/", browser: "tablet")
  choose_backup(other, file.text())
  expect other.has_text(css("dialog"), "It has a crew of 2 and 3 miles.")
  other.click("Restore")
  expect other.texts(headline) == ["9 miles to Lantern Rock"]
  expect other.texts(checked_in) == ["Bert"]
}

test "a file that isn't a backup changes nothing" {
  tab = at_sea()
  saved = tab.stored(:unsent, "class-voyage")
  for text in ["Dear diary", "\{}", `{"name": "Shopping list"}`] {
    choose_backup(tab, text)
    expect tab.count(css("dialog")) == 0
  }

  expect tab.has_text(css(".toasts"), "That file isn't a backup of a voyage.")
  expect tab.stored(:unsent, "class-voyage") == saved
}

test "a backup that breaks the crew's rules is refused, and changes nothing" {
  (good, bad, reason) = each(
    ("Bert", "Ann", "two members called Ann"),
    ("Bert", " ANN ", "two members called ANN"),
    ("Bert", "Mary  Lou", "two members called Mary Lou"),
    ("Bert", " ", "a member with no name"),
    ("Bert", "Wilhelmina Featherstonehaugh II", "a name of more than 30 letters"),
    ("Keep moving", "", "a member with no target"),
    ("Keep moving", "Swim and ".repeat(9), "a target of more than 80 letters"),
  )
  tab = at_sea()
  saved = tab.stored(:unsent, "class-voyage")
  backup = json.encode(voyage_of(["Ann", "Bert", "Mary Lou"]))
  choose_backup(tab, backup.replace(good, bad))
  expect tab.has_text(css(".toasts"), "That backup can't be restored, since it has {reason}")
  expect tab.count(css("dialog")) == 0 and tab.stored(:unsent, "class-voyage") == saved

  restore(tab, backup)
  expect tab.stored(:unsent, "class-voyage") == backup
}

test "a backup from when the forms kept odd spaces is still restored" {
  backup =
    json.encode(voyage_of(["Mary Lou", "Bert"])).replace("Bert", each("Mary\u{a0}Lou", "\u{200b}"))
  tab = open_tab("/")
  restore(tab, backup)
  expect tab.count(css(".names button")) == 2
}

test "a voyage that was once restored with two Anns still opens, and one can be renamed" {
  tab = open_tab("/?screen=crew")
  tab.store(:unsent, "class-voyage", json.encode(voyage_of(["Ann", "Bert"])).replace("Bert", "ann"))
  tab.reload()
  rename(tab, "ann", "Ann B")
  expect tab.texts(css(".crew b")) == ["Ann", "Ann B"]
}

test "a class with two Anns is told that its backups won't restore, until one is renamed" {
  tab = open_tab("/?screen=logbook")
  tab.store(:unsent, "class-voyage", json.encode(voyage_of(["Ann", "Bert"])).replace("Bert", "ann"))
  expect tab.texts(role(:alert)) == [
    "This voyage has two members called ann, so a backup of it can't be restored. Put that right under Crew, and then download one.",
  ]
  rename(tab, "ann", "Ann B")
  tab.click("Logbook")
  expect tab.count(role(:alert)) == 0
}

type Words = ann | shouted_ann | bert | blank | too_long

table written(words: Words) -> Text {
  :ann         => "Ann"
  :shouted_ann => " ANN"
  :bert        => "Bert"
  :blank       => " "
  :too_long    => "Swim and ".repeat(9)
}

test "whatever crew is saved, its backup restores exactly when it came with no warning" {
  set_time_limit(120s)
  saved = json.encode(voyage_of(["Ann", "Someone"]))
    .replace("Someone", written(each(Words.all)))
    .replace("Keep moving", written(each(Words.all)))
  tab = open_tab("/?screen=logbook")
  tab.store(:unsent, "class-voyage", saved)
  tab.click("Download a backup")
  was_warned = tab.count(role(:alert)) > 0

  other = open_tab("/", browser: "tablet")
  choose_backup(other, tab.downloads()[0].text())
  if other.count(css("dialog")) > 0 { other.click("Restore") }
  expect was_warned == (other.stored(:unsent, "class-voyage") != saved)
}

test "a backup whose island is absurdly far away can still be sailed" {
  tab = open_tab("/")
  restore(tab, json.encode(voyage_of(["Ada"])).replace(`"mile":6`, `"mile":9000000000000000000`))
  answer(tab, "Ada", true)
  expect tab.texts(headline) == ["8,999,999,999,999,999,997 miles to Lantern Rock"]
}

// February 19, 2027. The March class's sessions are all in the future then, so its next island is
// placed by the last one's pace.
const before_march_ms = 1_803_027_600_000

const too_fast = "an island whose pace is over 1,000,000 miles a week"

fn march_backup(pace: Int) -> Text {
  json.encode(march_class()).replace(`"pace":6`, "\"pace\":{pace}")
}

test "a backup with an absurd pace is refused, and one at the limit can go ashore"
    with Clock = FakeClock { ms: before_march_ms } {
  tab = at_sea()
  saved = tab.stored(:unsent, "class-voyage")
  choose_backup(tab, march_backup(each(4_000_000_000_000_000_000, 1_000_001)))
  expect tab.count(css("dialog")) == 0 and tab.stored(:unsent, "class-voyage") == saved
  expect tab.has_text(css(".toasts"), "That backup can't be restored, since it has {too_fast}.")

  choose_backup(tab, march_backup(1_000_000))
  for button in ["Restore", "Today", "Go ashore"] { tab.click(button) }
  expect tab.has_text(css(".announcement"), "so it's 3,000,000 miles on.")
}

test "a saved voyage with an absurd pace on any island opens, and warns of its backup" {
  var voyage = march_class()
  expect voyage.go_ashore(day(28))
  saved = json.encode(voyage).replace(each(`"pace":6`, `"pace":5`), `"pace":1000001`)
  tab = open_tab("/")
  tab.store(:unsent, "class-voyage", saved)
  expect tab.texts(headline) == ["15 miles to Teapot Island"]
  tab.click("Logbook")
  expect tab.texts(role(:alert))
    == ["This voyage has {too_fast}, so a backup of it can't be restored."]
  choose_backup(tab, saved)
  expect tab.count(css("dialog")) == 0 and tab.has_text(css(".toasts"), too_fast)
}

const too_long = "a proud moment of more than 80 letters"

fn backup_with_moment(words: Str) -> Text {
  json.encode(at_two_palms_cay()).replace("Managed the steps", words)
}

test "a backup with a moment of 81 letters is refused, and one with 80 is restored" {
  tab = at_sea()
  saved = tab.stored(:unsent, "class-voyage")
  choose_backup(tab, backup_with_moment("é".repeat(81)))
  expect tab.has_text(css(".toasts"), "That backup can't be restored, since it has {too_long}.")
  expect tab.count(css("dialog")) == 0 and tab.stored(:unsent, "class-voyage") == saved

  restore(tab, backup_with_moment("é".repeat(80)))
  expect tab.stored(:unsent, "class-voyage") == backup_with_moment("é".repeat(80))
}

test "a saved voyage with a long moment opens, and warns of its backup" {
  tab = open_tab("/?screen=logbook")
  tab.store(:unsent, "class-voyage", backup_with_moment("é".repeat(81)))
  expect tab.texts(role(:alert))
    == ["This voyage has {too_long}, so a backup of it can't be restored."]
}

// The version before moments and No fuss wrote this.
const older_backup: Str = embed "older_backup.json"

test "a voyage or a backup from before moments and No fuss opens as it was" {
  tab = open_tab("/?screen=postcards")
  if each(true, false) {
    tab.store(:unsent, "class-voyage", older_backup)
  } else {
    restore(tab, older_backup)
  }

  tab.click("Postcard from Teapot Island")
  expect tab.texts(css(".message > p")) == [
    "Dear all,",
    "Together we sailed 18 miles from Lantern Rock. The springs here come out hot, and already brewed.",
    "Aboard: Ann and Bo.",
    "Welcome back, Bo!",
    "With love from the whole crew",
  ]
  tab.click("Close")
  for island in ["Lantern Rock", "Teapot Island"] {
    expect member_cards(tab, island).map(it => it.lines[0]) == ["Dear Ann,", "Dear Bo,"]
  }
}

test "answers that the browser couldn't save are still in a backup" {
  tab = open_with(voyage_of(["Ada", "Bert"]))
  tab.set_storage_full(true)
  answer(tab, "Ada", true)
  answer(tab, "Bert", false)
  expect tab.has_text(css(".alert"), "Download a backup")
  tab.click("Logbook")
  tab.click("Download a backup")
  expect json.decode<Voyage>(tab.downloads()[0].text()).logbook.miles() == 5
}

test "starting again asks first" {
  tab = at_sea()
  tab.click("Start again")
  tab.click("Cancel")
  expect tab.is_visible("Mon, Mar 1, 2027")
  tab.click("Start again")
  tab.click("Erase it")
  tab.reload()
  expect tab.is_visible("Who's sailing?") and tab.count(css(".crew li")) == 0
}

test "a saved voyage that can't be read is reported" {
  tab = open_tab("/")
  tab.store(:unsent, "class-voyage", "\{\"crew\": 7")
  tab.reload()
  expect tab.has_text(css(".alert"), "couldn't be read") and tab.is_visible("Restore a backup")
}

const unread_button = "Download the unread voyage"

fn cut_short() -> Text {
  saved = json.encode(march_class())
  saved[..saved.size - 9]
}

fn downloaded_by(tab: BrowserTab, button: Str) -> Text {
  earlier = tab.downloads().size
  tab.click(button)
  wait(2s)  // A browser begins only a few downloads a second.
  tab.downloads()[earlier].text()
}

test "an unread voyage can be downloaded, even after a new one has set sail" {
  tab = open_tab("/")
  tab.store(:unsent, "class-voyage", cut_short())
  tab.reload()
  expect tab.has_text(css(".alert"), unread_button)
  expect downloaded_by(tab, unread_button) == cut_short()
  add_to_crew(tab, "Cy")
  expect downloaded_by(tab, unread_button) == cut_short()
  tab.click("Set sail")
  tab.reload()
  tab.click("Logbook")
  expect downloaded_by(tab, unread_button) == cut_short()
}

test "a browser that never held an unread voyage doesn't offer one" {
  expect not open_tab("/").is_visible(unread_button)
  expect not at_sea().is_visible(unread_button)
}

type Sequel =
  | reloading
  | trying_the_sample
  | failing_to_save
  | restoring
  | starting_again
  | other_tab_adding

fn carry_on(tab: BrowserTab, sequel: Sequel) {
  match sequel {
    :reloading => tab.reload()
    :trying_the_sample => tab.click("Try a sample class")
    :failing_to_save => {
      tab.set_storage_full(true)
      add_to_crew(tab, "Cy")
    }
    :restoring | :starting_again => {
      restore(tab, json.encode(march_class()))
      tab.click("Logbook")
      tab.click("Start again")
      tab.click(if sequel == :restoring { "Cancel" } else { "Erase it" })
    }
    :other_tab_adding => add_to_crew(open_tab("/"), "Cy")
  }
}

test "whatever the unread text is, and whatever happens next, it's offered unchanged" {
  set_time_limit(120s)
  off_the_chart = json.encode(march_class()).replace(`"leg":0`, `"leg":1`)
  text = each(cut_short(), off_the_chart, " Zoë's log ⛵\r\n")
  tab = open_tab("/")
  tab.store(:unsent, "class-voyage", text)
  carry_on(tab, each(Sequel.all))
  expect downloaded_by(tab, unread_button) == text
}

test "a tab that only meets the unread text as it saves offers it too" {
  tab = open_tab("/")
  tab.store(:unsent, "class-voyage", cut_short(), is_heard: false)
  add_to_crew(tab, "Cy")
  expect downloaded_by(tab, unread_button) == cut_short()
}

test "each unread voyage is offered for as long as the browser holds it" {
  set_time_limit(120s)
  tab = open_tab("/")
  for number in 1..=11 {
    tab.store(:unsent, "class-voyage", "Text {number}")
    tab.reload()
    add_to_crew(tab, "Cy")
    expect downloaded_by(tab, unread_button) == "Text {number}"
  }

  for number in 1..=10 {
    expect downloaded_by(tab, "Download earlier voyage {number}") == "Text {number}"
  }

  for key in tab.stored_keys(:unsent) {
    if key != "class-voyage" { tab.store(:unsent, key, none) }
  }

  expect not tab.is_visible(unread_button)
}

test "another tab's good voyage isn't offered as unread by a tab that it has overtaken" {
  tab = open_tab("/")
  tab.store(:unsent, "class-voyage", cut_short())
  tab.set_storage_full(true)
  add_to_crew(tab, "Cy")
  tab.set_storage_full(false)
  add_to_crew(open_tab("/"), "Cy")
  expect tab.count(css(".alert")) == 1 and tab.has_text(css(".alert"), "Another tab has changed")
  expect tab.texts(css(".unread button")) == [unread_button, discard_button]
  expect downloaded_by(tab, unread_button) == cut_short()
}

const discard_button = "Discard the unread voyage"
const discard_hint = "Discarding the unread voyage may help"

// Forty members at 1,400 sessions, which take more than half of the browser's room.
fn long_voyage() -> Text {
  members =
    List.filled_by(40, id => "\{\"name\":\"Member {id}\",\"target\":\"Get into the water\"}")
  check_ins = List
    .filled_by(40, id => "[{id},\{\"target\":\"Get into the water\",\"is_met\":false}]")
    .join(",")
  sessions =
    List.filled_by(1400, at => "\"{day(-1 - at)}\":\{\"leg\":0,\"check_ins\":[{check_ins}]}")
  `{"crew":{"members":[MEMBERS]},"logbook":{"sessions":{SESSIONS}},"islands":[{"mile":112240,"pace":80,"announced_on":"2023-05-01"}]}`
    .replace("MEMBERS", members.join(","))
    .replace("SESSIONS", sessions.join(","))
}

test "a long voyage that became unreadable can be discarded, to make room for its backup" {
  set_time_limit(300s)
  backup = long_voyage()
  unread = backup[..backup.size - 9]
  tab = open_tab("/")
  tab.store(:unsent, "class-voyage", unread)
  tab.reload()
  tab.click(discard_button)
  expect tab.has_text(css("dialog"), "Download it first")
  tab.click("Cancel")
  expect downloaded_by(tab, unread_button) == unread

  restore(tab, backup)
  expect tab.has_text(css(".alert"), discard_hint)
  expect downloaded_by(tab, unread_button) == unread
  for button in [discard_button, "Discard it", "Logbook"] { tab.click(button) }
  expect tab.count(role(:alert)) == 0 and not tab.is_visible(unread_button)
  restore(tab, backup)
  tab.visit("/?screen=chart")
  tab.reload()
  expect tab.texts(css(".totals dd")) == ["112,000", "0", "1400"]
  expect tab.count(role(:alert)) == 0
}

// The keys that hold the text to discard, and any that holds another, with the label of its button.
const holdings: List<(List<Text>, Text?, Text)> = [
  (["class-voyage"], none, "Discard the unread voyage"),
  (["class-voyage.unread"], none, "Discard the unread voyage"),
  (["class-voyage.unread", "class-voyage"], none, "Discard the unread voyage"),
  (["class-voyage"], "class-voyage.unread", "Discard the unread voyage"),
  (["class-voyage.unread"], "class-voyage", "Discard earlier voyage 1"),
  (["class-voyage.unread.2"], "class-voyage.unread", "Discard the unread voyage"),
  (["class-voyage.unread"], "class-voyage.unread.2", "Discard earlier voyage 1"),
]

fn is_held(tab: BrowserTab, text: Str) -> Bool {
  tab.stored_keys(:unsent).any(key => tab.stored(:unsent, key) == text)
}

test "wherever a text is held, a yes frees its room, loses nothing else, and lets saving go on" {
  set_time_limit(180s)
  (keys, other_key, button) = each(holdings)
  tab = open_tab("/")
  if other_key is some(key) { tab.store(:unsent, key, "Wanted") }
  for key in keys { tab.store(:unsent, key, "Unwanted") }
  has_unsaved = each(false, true)
  if has_unsaved {
    tab.set_storage_full(true)
    add_to_crew(tab, "Cy")
    expect tab.has_text(css(".alert"), discard_hint)
    tab.set_storage_full(false)
  }

  for step in [button, "Cancel", button] { tab.click(step) }
  expect is_held(tab, "Unwanted")

  // Another tab may save a good voyage in the text's place while the question is open.
  is_other_saving = each(false, true)
  if is_other_saving { add_to_crew(open_tab("/"), "Dot") }

  tab.click("Discard it")
  expect not is_held(tab, "Unwanted") and not tab.has_text(css("body"), discard_hint)
  expect tab.has_text(css("body"), "Another tab") == (has_unsaved and is_other_saving)
  expect tab.count(css(".unread button", text: unread_button))
    == if other_key is none { 0 } else { 1 }
  if other_key is not none { expect downloaded_by(tab, unread_button) == "Wanted" }

  tab.reload()
  crew: List<Text> = if is_other_saving { ["Dot"] } else if has_unsaved { ["Cy"] } else { [] }
  expect tab.texts(css(".crew b")) == crew
  expect is_held(tab, "Wanted") == (other_key is not none) and not is_held(tab, "Unwanted")
}

test "after a discard, the latest unread voyage is still listed as the latest" {
  tab = open_tab("/")
  for number in 1..=4 {
    tab.store(:unsent, "class-voyage", "Text {number}")
    tab.reload()
    add_to_crew(tab, "Cy")
    if number == 3 {
      for button in ["Discard earlier voyage 1", "Discard it"] { tab.click(button) }
    }
  }

  buttons = ["Download earlier voyage 1", "Download earlier voyage 2", unread_button]
  expect buttons.map(it => downloaded_by(tab, it)) == ["Text 2", "Text 3", "Text 4"]
}

test "an unread text is discarded from Safekeeping, and the voyage stays, even if it reads the same" {
  tab = at_sea()
  saved = tab.stored(:unsent, "class-voyage")
  tab.store(:unsent, "class-voyage.unread", if each(true, false) { saved } else { cut_short() })
  for button in [discard_button, "Discard it"] { tab.click(button) }
  expect tab.stored(:unsent, "class-voyage.unread") is none and not tab.is_visible(unread_button)
  expect tab.stored(:unsent, "class-voyage") == saved
}

test "a voyage that's still on the page is kept when the text that replaced it is discarded" {
  tab = open_with(march_class())
  tab.store(:unsent, "class-voyage", cut_short())
  for button in [discard_button, "Discard it"] { tab.click(button) }
  expect tab.stored(:unsent, "class-voyage") == json.encode(march_class())
  expect not is_held(tab, cut_short())
}

test "a discard doesn't undo another tab's save that this tab slept through" {
  tab = open_with(march_class())
  tab.store(:unsent, "class-voyage", cut_short())
  tab.click(discard_button)
  newer = json.encode(voyage_of(["Cy"]))
  tab.store(:unsent, "class-voyage.unread", cut_short(), is_heard: false)
  tab.store(:unsent, "class-voyage", newer, is_heard: false)
  tab.click("Discard it")
  expect tab.stored(:unsent, "class-voyage") == newer and not is_held(tab, cut_short())
}
