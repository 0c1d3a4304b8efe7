import clock { FakeClock }
import json
import test_tabs { BrowserTab, css, open_tab, role }
import ./fixtures { at_two_palms_cay, day, log_met, march_class, off_lantern_rock, voyage_of }
import ./page_steps {
  answer, checked_in, choose_backup, headline, member_cards, open_with, rename, restore,
}
import ./voyage { Voyage }

with test_tabs

fn at_sea() -> BrowserTab {
  var voyage = voyage_of(["Ada", "Bert"])
  log_met(edit voyage, 0, [1])
  open_with(voyage, "/?screen=logbook")
}

test "a backup moves the voyage to another device" {
  tab = at_sea()
  tab.click("Download a backup")
  file = tab.downloads()[0]
  expect file.name == "class-voyage-2027-03-01.json"

  other = open_tab("/", browser: "tablet")
  choose_backup(other, file.text())
  expect other.has_text(css("dialog"), "It has a crew of 2 and 3 miles.")
  other.click("Restore")
  expect other.texts(headline) == ["9 miles to Lantern Rock"]
  expect other.texts(checked_in) == ["Bert"]
}

test "a file that isn't a backup changes nothing" {
  tab = at_sea()
  saved = tab.stored(:unsent, "class-voyage")
  for text in ["Dear diary", "\{}", `{"name": "Shopping list"}`] {
    choose_backup(tab, text)
    expect tab.count(css("dialog")) == 0
  }

  expect tab.has_text(css(".toasts"), "That file isn't a backup of a voyage.")
  expect tab.stored(:unsent, "class-voyage") == saved
}

test "a backup that breaks the crew's rules is refused, and changes nothing" {
  (good, bad, reason) = each(
    ("Bert", "Ann", "two members called Ann"),
    ("Bert", " ANN ", "two members called ANN"),
    ("Bert", "Mary  Lou", "two members called Mary Lou"),
    ("Bert", " ", "a member with no name"),
    ("Bert", "Wilhelmina Featherstonehaugh II", "a name of more than 30 letters"),
    ("Keep moving", "", "a member with no target"),
    ("Keep moving", "Swim and ".repeat(9), "a target of more than 80 letters"),
  )
  tab = at_sea()
  saved = tab.stored(:unsent, "class-voyage")
  backup = json.encode(voyage_of(["Ann", "Bert", "Mary Lou"]))
  choose_backup(tab, backup.replace(good, bad))
  expect tab.has_text(css(".toasts"), "That backup can't be restored, since it has {reason}")
  expect tab.count(css("dialog")) == 0 and tab.stored(:unsent, "class-voyage") == saved

  restore(tab, backup)
  expect tab.stored(:unsent, "class-voyage") == backup
}

test "a backup from when the forms kept odd spaces is still restored" {
  backup =
    json.encode(voyage_of(["Mary Lou", "Bert"])).replace("Bert", each("Mary\u{a0}Lou", "\u{200b}"))
  tab = open_tab("/")
  restore(tab, backup)
  expect tab.count(css(".names button")) == 2
}

test "a voyage that was once restored with two Anns still opens, and one can be renamed" {
  tab = open_tab("/?screen=crew")
  tab.store(:unsent, "class-voyage", json.encode(voyage_of(["Ann", "Bert"])).replace("Bert", "ann"))
  tab.reload()
  rename(tab, "ann", "Ann B")
  expect tab.texts(css(".crew b")) == ["Ann", "Ann B"]
}

test "a class with two Anns is told that its backups won't restore, until one is renamed" {
  tab = open_tab("/?screen=logbook")
  tab.store(:unsent, "class-voyage", json.encode(voyage_of(["Ann", "Bert"])).replace("Bert", "ann"))
  expect tab.texts(role(:alert)) == [
    "This voyage has two members called ann, so a backup of it can't be restored. Put that right under Crew, and then download one.",
  ]
  rename(tab, "ann", "Ann B")
  tab.click("Logbook")
  expect tab.count(role(:alert)) == 0
}

type Words = ann | shouted_ann | bert | blank | too_long

table written(words: Words) -> Text {
  :ann         => "Ann"
  :shouted_ann => " ANN"
  :bert        => "Bert"
  :blank       => " "
  :too_long    => "Swim and ".repeat(9)
}

test "whatever crew is saved, its backup restores exactly when it came with no warning" {
  set_time_limit(120s)
  saved = json.encode(voyage_of(["Ann", "Someone"]))
    .replace("Someone", written(each(Words.all)))
    .replace("Keep moving", written(each(Words.all)))
  tab = open_tab("/?screen=logbook")
  tab.store(:unsent, "class-voyage", saved)
  tab.click("Download a backup")
  was_warned = tab.count(role(:alert)) > 0

  other = open_tab("/", browser: "tablet")
  choose_backup(other, tab.downloads()[0].text())
  if other.count(css("dialog")) > 0 { other.click("Restore") }
  expect was_warned == (other.stored(:unsent, "class-voyage") != saved)
}

test "a backup whose island is absurdly far away can still be sailed" {
  tab = open_tab("/")
  restore(tab, json.encode(voyage_of(["Ada"])).replace(`"mile":6`, `"mile":9000000000000000000`))
  answer(tab, "Ada", true)
  expect tab.texts(headline) == ["8,999,999,999,999,999,997 miles to Lantern Rock"]
}

// February 19, 2027. The March class's sessions are all in the future then, so its next island is
// placed by the last one's pace.
const before_march_ms = 1_803_027_600_000

const too_fast = "an island whose pace is over 1,000,000 miles a week"

fn march_backup(pace: Int) -> Text {
  json.encode(march_class()).replace(`"pace":6`, "\"pace\":{pace}")
}

test "a backup with an absurd pace is refused, and one at the limit can go ashore"
    with Clock = FakeClock { ms: before_march_ms } {
  tab = at_sea()
  saved = tab.stored(:unsent, "class-voyage")
  choose_backup(tab, march_backup(each(4_000_000_000_000_000_000, 1_000_001)))
  expect tab.count(css("dialog")) == 0 and tab.stored(:unsent, "class-voyage") == saved
  expect tab.has_text(css(".toasts"), "That backup can't be restored, since it has {too_fast}.")

  choose_backup(tab, march_backup(1_000_000))
  for button in ["Restore", "Today", "Go ashore"] { tab.click(button) }
  expect tab.has_text(css(".announcement"), "so it's 3,000,000 miles on.")
}

test "a saved voyage with an absurd pace on any island opens, and warns of its backup" {
  var voyage = march_class()
  expect voyage.go_ashore(day(28))
  saved = json.encode(voyage).replace(each(`"pace":6`, `"pace":5`), `"pace":1000001`)
  tab = open_tab("/")
  tab.store(:unsent, "class-voyage", saved)
  expect tab.texts(headline) == ["15 miles to Teapot Island"]
  tab.click("Logbook")
  expect tab.texts(role(:alert))
    == ["This voyage has {too_fast}, so a backup of it can't be restored."]
  choose_backup(tab, saved)
  expect tab.count(css("dialog")) == 0 and tab.has_text(css(".toasts"), too_fast)
}

const too_long = "a proud moment of more than 80 letters"

fn backup_with_moment(words: Str) -> Text {
  json.encode(at_two_palms_cay()).replace("Managed the steps", words)
}

test "a backup with a moment of 81 letters is refused, and one with 80 is restored" {
  tab = at_sea()
  saved = tab.stored(:unsent, "class-voyage")
  choose_backup(tab, backup_with_moment("é".repeat(81)))
  expect tab.has_text(css(".toasts"), "That backup can't be restored, since it has {too_long}.")
  expect tab.count(css("dialog")) == 0 and tab.stored(:unsent, "class-voyage") == saved

  restore(tab, backup_with_moment("é".repeat(80)))
  expect tab.stored(:unsent, "class-voyage") == backup_with_moment("é".repeat(80))
}

test "a saved voyage with a long moment opens, and warns of its backup" {
  tab = open_tab("/?screen=logbook")
  tab.store(:unsent, "class-voyage", backup_with_moment("é".repeat(81)))
  expect tab.texts(role(:alert))
    == ["This voyage has {too_long}, so a backup of it can't be restored."]
}

fn backup_with(second_name: Str, pace: Int, moment: Str) -> Text {
  json.encode(off_lantern_rock())
    .replace(`"Bo"`, "\"{second_name}\"")
    .replace(`"pace":6`, "\"pace\":{pace}")
    .replace("Managed the steps", moment)
}

test "a backup with several faults is refused for the first of the crew, the pace and the moment" {
  (name, pace, reason) = each(
    ("Ann", 1_000_001, "two members called Ann"),
    ("Bo", 1_000_001, too_fast),
    ("Bo", 6, too_long),
  )
  tab = open_tab("/")
  choose_backup(tab, backup_with(name, pace, "a".repeat(81)))
  expect tab.texts(css(".toast span")) == ["That backup can't be restored, since it has {reason}."]
  expect tab.count(css("dialog")) == 0
}

test "a saved voyage with several faults has a warning for each, and only the crew's has advice" {
  tab = open_tab("/?screen=logbook")
  tab.store(:unsent, "class-voyage", backup_with("Ann", 1_000_001, "a".repeat(81)))
  expect tab.texts(role(:alert)) == [
    "This voyage has two members called Ann, so a backup of it can't be restored. Put that right under Crew, and then download one.",
    "This voyage has {too_fast}, so a backup of it can't be restored.",
    "This voyage has {too_long}, so a backup of it can't be restored.",
  ]
}

// The version before moments and No fuss wrote this.
const older_backup: Str = embed "older_backup.json"

test "a voyage or a backup from before moments and No fuss opens as it was" {
  tab = open_tab("/?screen=postcards")
  if each(true, false) {
    tab.store(:unsent, "class-voyage", older_backup)
  } else {
    restore(tab, older_backup)
  }

  tab.click("Postcard from Teapot Island")
  expect tab.texts(css(".message > p")) == [
    "Dear all,",
    "Together we sailed 18 miles from Lantern Rock. The springs here come out hot, and already brewed.",
    "Aboard: Ann and Bo.",
    "Welcome back, Bo!",
    "With love from the whole crew",
  ]
  tab.click("Close")
  for island in ["Lantern Rock", "Teapot Island"] {
    expect member_cards(tab, island).map(it => it.lines[0]) == ["Dear Ann,", "Dear Bo,"]
  }
}

test "answers that the browser couldn't save are still in a backup" {
  tab = open_with(voyage_of(["Ada", "Bert"]))
  tab.set_storage_full(true)
  answer(tab, "Ada", true)
  answer(tab, "Bert", false)
  expect tab.has_text(css(".alert"), "Download a backup")
  tab.click("Logbook")
  tab.click("Download a backup")
  expect json.decode<Voyage>(tab.downloads()[0].text()).logbook.miles() == 5
}

test "starting again asks first" {
  tab = at_sea()
  tab.click("Start again")
  tab.click("Cancel")
  expect tab.is_visible("Mon, Mar 1, 2027")
  tab.click("Start again")
  tab.click("Erase it")
  tab.reload()
  expect tab.is_visible("Who's sailing?") and tab.count(css(".crew li")) == 0
}
