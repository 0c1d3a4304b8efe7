import json
import test_tabs { BrowserTab, css, open_tab, role, wait }
import ./fixtures { day, march_class, voyage_of }
import ./page_steps { add_to_crew, answer, checked_in, open_with, restore }

with test_tabs

test "a saved voyage that can't be read is reported" {
  tab = open_tab("/")
  tab.store(:unsent, "class-voyage", "\{\"crew\": 7")
  tab.reload()
  expect tab.has_text(css(".alert"), "couldn't be read") and tab.is_visible("Restore a backup")
}

const unread_button = "Download the unread voyage"
const discard_button = "Discard the unread voyage"
const discard_hint = "Discarding the unread voyage may help"

fn cut_short() -> Text {
  saved = json.encode(march_class())
  saved[..saved.size - 9]
}

fn downloaded_by(tab: BrowserTab, button: Str) -> Text {
  earlier = tab.downloads().size
  tab.click(button)
  wait(2s)  // A browser begins only a few downloads a second.
  tab.downloads()[earlier].text()
}

test "an unread voyage can be downloaded, even after a new one has set sail" {
  tab = open_tab("/")
  tab.store(:unsent, "class-voyage", cut_short())
  tab.reload()
  expect tab.has_text(css(".alert"), unread_button)
  expect downloaded_by(tab, unread_button) == cut_short()
  add_to_crew(tab, "Cy")
  expect downloaded_by(tab, unread_button) == cut_short()
  tab.click("Set sail")
  tab.reload()
  tab.click("Logbook")
  expect downloaded_by(tab, unread_button) == cut_short()
}

test "a browser that never held an unread voyage doesn't offer one" {
  expect not open_tab("/").is_visible(unread_button)
  expect not open_with(march_class(), "/?screen=logbook").is_visible(unread_button)
}

type Sequel =
  | reloading
  | trying_the_sample
  | failing_to_save
  | restoring
  | starting_again
  | other_tab_adding

fn carry_on(tab: BrowserTab, sequel: Sequel) {
  match sequel {
    :reloading => tab.reload()
    :trying_the_sample => tab.click("Try a sample class")
    :failing_to_save => {
      tab.set_storage_full(true)
      add_to_crew(tab, "Cy")
    }
    :restoring | :starting_again => {
      restore(tab, json.encode(march_class()))
      tab.click("Logbook")
      tab.click("Start again")
      tab.click(if sequel == :restoring { "Cancel" } else { "Erase it" })
    }
    :other_tab_adding => add_to_crew(open_tab("/"), "Cy")
  }
}

test "whatever the unread text is, and whatever happens next, it's offered unchanged" {
  set_time_limit(120s)
  off_the_chart = json.encode(march_class()).replace(`"leg":0`, `"leg":1`)
  text = each(cut_short(), off_the_chart, " Zoë's log ⛵\r\n")
  tab = open_tab("/")
  tab.store(:unsent, "class-voyage", text)
  carry_on(tab, each(Sequel.all))
  expect downloaded_by(tab, unread_button) == text
}

test "a tab that only meets the unread text as it saves offers it too" {
  tab = open_tab("/")
  tab.store(:unsent, "class-voyage", cut_short(), is_heard: false)
  add_to_crew(tab, "Cy")
  expect downloaded_by(tab, unread_button) == cut_short()
}

test "each unread voyage is offered for as long as the browser holds it" {
  set_time_limit(120s)
  tab = open_tab("/")
  for number in 1..=11 {
    tab.store(:unsent, "class-voyage", "Text {number}")
    tab.reload()
    add_to_crew(tab, "Cy")
    expect downloaded_by(tab, unread_button) == "Text {number}"
  }

  for number in 1..=10 {
    expect downloaded_by(tab, "Download earlier voyage {number}") == "Text {number}"
  }

  for key in tab.stored_keys(:unsent) {
    if key != "class-voyage" { tab.store(:unsent, key, none) }
  }

  expect not tab.is_visible(unread_button)
}

test "another tab's good voyage isn't offered as unread by a tab that it has overtaken" {
  tab = open_tab("/")
  tab.store(:unsent, "class-voyage", cut_short())
  tab.set_storage_full(true)
  add_to_crew(tab, "Cy")
  tab.set_storage_full(false)
  add_to_crew(open_tab("/"), "Cy")
  expect tab.count(css(".alert")) == 1 and tab.has_text(css(".alert"), "Another tab has changed")
  expect tab.texts(css(".unread button")) == [unread_button, discard_button]
  expect downloaded_by(tab, unread_button) == cut_short()
}

// Forty members at 1,400 sessions, which take more than half of the browser's room.
fn long_voyage() -> Text {
  members =
    List.filled_by(40, id => "\{\"name\":\"Member {id}\",\"target\":\"Get into the water\"}")
  check_ins = List
    .filled_by(40, id => "[{id},\{\"target\":\"Get into the water\",\"is_met\":false}]")
    .join(",")
  sessions =
    List.filled_by(1400, at => "\"{day(-1 - at)}\":\{\"leg\":0,\"check_ins\":[{check_ins}]}")
  `{"crew":{"members":[MEMBERS]},"logbook":{"sessions":{SESSIONS}},"islands":[{"mile":112240,"pace":80,"announced_on":"2023-05-01"}]}`
    .replace("MEMBERS", members.join(","))
    .replace("SESSIONS", sessions.join(","))
}

test "a long voyage that became unreadable can be discarded, to make room for its backup" {
  set_time_limit(300s)
  backup = long_voyage()
  unread = backup[..backup.size - 9]
  tab = open_tab("/")
  tab.store(:unsent, "class-voyage", unread)
  tab.reload()
  tab.click(discard_button)
  expect tab.has_text(css("dialog"), "Download it first")
  tab.click("Cancel")
  expect downloaded_by(tab, unread_button) == unread

  restore(tab, backup)
  expect tab.has_text(css(".alert"), discard_hint)
  expect downloaded_by(tab, unread_button) == unread
  for button in [discard_button, "Discard it", "Logbook"] { tab.click(button) }
  expect tab.count(role(:alert)) == 0 and not tab.is_visible(unread_button)
  restore(tab, backup)
  tab.visit("/?screen=chart")
  tab.reload()
  expect tab.texts(css(".totals dd")) == ["112,000", "0", "1400"]
  expect tab.count(role(:alert)) == 0
}

// The keys that hold the text to discard, and any that holds another, with the label of its button.
const holdings: List<(List<Text>, Text?, Text)> = [
  (["class-voyage"], none, "Discard the unread voyage"),
  (["class-voyage.unread"], none, "Discard the unread voyage"),
  (["class-voyage.unread", "class-voyage"], none, "Discard the unread voyage"),
  (["class-voyage"], "class-voyage.unread", "Discard the unread voyage"),
  (["class-voyage.unread"], "class-voyage", "Discard earlier voyage 1"),
  (["class-voyage.unread.2"], "class-voyage.unread", "Discard the unread voyage"),
  (["class-voyage.unread"], "class-voyage.unread.2", "Discard earlier voyage 1"),
]

fn is_held(tab: BrowserTab, text: Str) -> Bool {
  tab.stored_keys(:unsent).any(key => tab.stored(:unsent, key) == text)
}

test "wherever a text is held, a yes frees its room, loses nothing else, and lets saving go on" {
  set_time_limit(180s)
  (keys, other_key, button) = each(holdings)
  tab = open_tab("/")
  if other_key is some(key) { tab.store(:unsent, key, "Wanted") }
  for key in keys { tab.store(:unsent, key, "Unwanted") }
  has_unsaved = each(false, true)
  if has_unsaved {
    tab.set_storage_full(true)
    add_to_crew(tab, "Cy")
    expect tab.has_text(css(".alert"), discard_hint)
    tab.set_storage_full(false)
  }

  for step in [button, "Cancel", button] { tab.click(step) }
  expect is_held(tab, "Unwanted")

  // Another tab may save a good voyage in the text's place while the question is open.
  is_other_saving = each(false, true)
  if is_other_saving { add_to_crew(open_tab("/"), "Dot") }

  tab.click("Discard it")
  expect not is_held(tab, "Unwanted") and not tab.has_text(css("body"), discard_hint)
  expect tab.has_text(css("body"), "Another tab") == (has_unsaved and is_other_saving)
  expect tab.count(css(".unread button", text: unread_button))
    == if other_key is none { 0 } else { 1 }
  if other_key is not none { expect downloaded_by(tab, unread_button) == "Wanted" }

  tab.reload()
  crew: List<Text> = if is_other_saving { ["Dot"] } else if has_unsaved { ["Cy"] } else { [] }
  expect tab.texts(css(".crew b")) == crew
  expect is_held(tab, "Wanted") == (other_key is not none) and not is_held(tab, "Unwanted")
}

test "after a discard, the latest unread voyage is still listed as the latest" {
  tab = open_tab("/")
  for number in 1..=4 {
    tab.store(:unsent, "class-voyage", "Text {number}")
    tab.reload()
    add_to_crew(tab, "Cy")
    if number == 3 {
      for button in ["Discard earlier voyage 1", "Discard it"] { tab.click(button) }
    }
  }

  buttons = ["Download earlier voyage 1", "Download earlier voyage 2", unread_button]
  expect buttons.map(it => downloaded_by(tab, it)) == ["Text 2", "Text 3", "Text 4"]
}

test "an unread text is discarded from Safekeeping, and the voyage stays, even if it reads the same" {
  tab = open_with(march_class(), "/?screen=logbook")
  saved = tab.stored(:unsent, "class-voyage")
  tab.store(:unsent, "class-voyage.unread", if each(true, false) { saved } else { cut_short() })
  for button in [discard_button, "Discard it"] { tab.click(button) }
  expect tab.stored(:unsent, "class-voyage.unread") is none and not tab.is_visible(unread_button)
  expect tab.stored(:unsent, "class-voyage") == saved
}

test "a voyage that's still on the page is kept when the text that replaced it is discarded" {
  tab = open_with(march_class())
  tab.store(:unsent, "class-voyage", cut_short())
  for button in [discard_button, "Discard it"] { tab.click(button) }
  expect tab.stored(:unsent, "class-voyage") == json.encode(march_class())
  expect not is_held(tab, cut_short())
}

test "a discard doesn't undo another tab's save that this tab slept through" {
  tab = open_with(march_class())
  tab.store(:unsent, "class-voyage", cut_short())
  tab.click(discard_button)
  newer = json.encode(voyage_of(["Cy"]))
  tab.store(:unsent, "class-voyage.unread", cut_short(), is_heard: false)
  tab.store(:unsent, "class-voyage", newer, is_heard: false)
  tab.click("Discard it")
  expect tab.stored(:unsent, "class-voyage") == newer and not is_held(tab, cut_short())
}

test "a discard during the sample leaves the sample open, and saves none of it" {
  tab = open_tab("/")
  tab.store(:unsent, "class-voyage", "Dear diary")
  tab.reload()
  tab.click("Try a sample class")
  answer(tab, "Dot", false)
  expect tab.has_text(css("body"), "couldn't be read")
  for button in [discard_button, "Discard it"] { tab.click(button) }
  expect not tab.has_text(css("body"), "couldn't be read")
  expect tab.is_visible("Start your own class") and tab.texts(checked_in) == ["Dot"]
  tab.reload()
  expect tab.is_visible("Who's sailing?") and tab.count(css(".crew li")) == 0
  expect not tab.is_visible(unread_button)
}
