import json
import test_tabs { BrowserTab, css, open_tab, role, wait }
import ./fixtures { log_met, voyage_of }
import ./page_steps { add_to_crew, answer, checked_in, open_with }

with test_tabs

const window_height = 1024

// An upright tablet whose browser is full. The class is too large for its names to fit the window,
// and its boat has reached the island.
fn full_tablet() -> BrowserTab {
  var large = voyage_of(["Ada", "Zoe"])
  for number in 1..=30 { large.add_member("Margaret {number}", "Float") }
  log_met(edit large, 0, [0, 2, 3, 4])
  tab = open_with(large)
  tab.resize(768, window_height)
  tab.set_storage_full(true)
  tab
}

// The warnings about saving that can be read without scrolling.
fn warnings_in_sight(tab: BrowserTab) -> List<Text> {
  var found = List<Text>()
  boxes = tab.bounding_boxes(role(:alert))
  for at, text in tab.texts(role(:alert)) {
    is_in_window = 0.0 <= boxes[at].y and boxes[at].y + boxes[at].height <= F64(window_height)
    if is_in_window and text.contains("save") { found.push(text) }
  }

  found
}

test "someone at the foot of a long list sees that their answer wasn't saved" {
  tab = full_tablet()
  answer(tab, "Zoe", true)
  expect warnings_in_sight(tab).size == 1
}

type Change = answering | correcting | going_ashore | adding | renaming | taking_off

fn make(tab: BrowserTab, change: Change) {
  match change {
    :answering => answer(tab, "Margaret 9", false)
    :correcting => {
      tab.click("Logbook")
      tab.click("Open Mar 1, 2027")
      answer(tab, "Ada", false)
    }
    :going_ashore => tab.click("Go ashore")
    :adding => {
      tab.click("Crew")
      add_to_crew(tab, "Bert")
    }
    :renaming | :taking_off => {
      tab.click("Crew")
      tab.click("Change Zoe")
      tab.type("Name on the button", "Zoë")
      tab.click(if change == :renaming { "Save" } else { "Take off the list" })
    }
  }
}

test "whatever change isn't saved, a warning stays in sight, with nothing over it" {
  set_time_limit(120s)
  tab = full_tablet()
  make(tab, each(Change.all))
  wait(6s)  // A toast would have gone by now.
  warnings = warnings_in_sight(tab)
  expect not warnings.is_empty()

  // This step fails if a dialog covers the warning.
  tab.hover(css("[role=alert]", text: warnings[warnings.size - 1]))
}

test "the warnings go once the browser can save again, and no answer is lost" {
  tab = full_tablet()
  answer(tab, "Zoe", true)
  tab.set_storage_full(false)
  answer(tab, "Margaret 9", true)
  expect tab.count(role(:alert)) == 0
  tab.reload()
  expect tab.texts(checked_in)
    == ["Ada", "Margaret 1", "Margaret 2", "Margaret 3", "Margaret 9", "Zoe"]
}

test "the notice that's above a postcard isn't printed on it" {
  tab = full_tablet()
  tab.click("Go ashore")
  expect tab.is_visible("Dismiss")
  tab.set_printing(true)
  expect tab.is_visible("Dear all,") and not tab.is_visible("Dismiss")
}

const advice = css(".alert")

const usual_warning =
  "This browser couldn't save the last change. Download a backup from the Logbook."

const overtaken_warning = "Another tab has changed the voyage, so this tab's own changes can't be saved. Reload the page, and enter them again."

// Ann and Bo were checked in while the browser was full, and now it has room again.
fn with_two_unsaved() -> BrowserTab {
  tab = open_with(voyage_of(["Ann", "Bo", "Cy", "Dot"]))
  tab.set_storage_full(true)
  for name in ["Ann", "Bo"] { answer(tab, name, false) }
  expect tab.texts(advice) == [usual_warning]
  tab.set_storage_full(false)
  tab
}

fn check_in_elsewhere(name: Str) {
  other = open_tab("/")
  answer(other, name, false)
  other.close()
}

test "a tab with unsaved changes says to reload, once another tab has saved" {
  tab = with_two_unsaved()
  check_in_elsewhere("Cy")
  expect tab.texts(advice) == [overtaken_warning]
  tab.reload()
  expect tab.texts(checked_in) == ["Cy"] and tab.count(role(:alert)) == 0
  answer(tab, "Ann", false)
  tab.reload()
  expect tab.texts(checked_in) == ["Ann", "Cy"]
}

test "with no other tab, the next check-in saves the unsaved ones" {
  tab = with_two_unsaved()
  answer(tab, "Dot", false)
  tab.reload()
  expect tab.texts(checked_in) == ["Ann", "Bo", "Dot"]
}

type Deed = tap | tap_while_full | reload
data Turn { is_first_tab: Bool, deed: Deed }
type Turns = List<Turn> where it.size <= 7

// Who a tab shows as checked in, and who was saved when it last agreed with the browser.
data TabModel { shown: List<Text> = [], based_on: List<Text> = [] }

test "whatever two tabs do, each is saved, or gives the advice that would keep everyone" (
  turns: Turns,
) {
  set_time_limit(180s)
  names = ["Ann", "Bo", "Cy", "Dot", "Eve", "Flo", "Gus"]
  tabs = [open_with(voyage_of(names)), open_tab("/")]
  var kept = List<Text>(), models = [TabModel {}, TabModel {}]
  for at, turn in turns {
    who = if turn.is_first_tab { 0 } else { 1 }
    tabs[who].set_storage_full(turn.deed == :tap_while_full)
    if turn.deed == :reload {
      tabs[who].reload()
      models[who] = TabModel { shown: kept, based_on: kept }
    } else {
      answer(tabs[who], names[at], false)
      models[who].shown.push(names[at])
      if turn.deed == :tap and models[who].based_on == kept {
        kept = models[who].shown
        models[who].based_on = kept
      }
    }

    tabs[who].set_storage_full(false)
    for i, tab in tabs {
      is_saved = models[i].shown == models[i].based_on
      if is_saved { models[i] = TabModel { shown: kept, based_on: kept } }
      warning = if models[i].based_on == kept { usual_warning } else { overtaken_warning }
      expect tab.texts(checked_in) == models[i].shown
      expect tab.texts(advice) == if is_saved { [] } else { [warning] }
    }
  }

  expect open_tab("/").texts(checked_in) == kept
}

test "the advice to reload is in sight at the foot of a long list, and isn't printed on a postcard" {
  tab = full_tablet()
  answer(tab, "Zoe", true)
  tab.store(:unsent, "class-voyage", json.encode(voyage_of(["Cy"])))
  wait(10m)
  reminder = css(".toast", showing: "Another tab has changed the voyage")
  expect tab.bounding_box(css(".alert")).y < 0.0
  expect 0.0 < tab.bounding_box(reminder).y < F64(window_height)
  tab.click("Go ashore")
  expect tab.is_visible(reminder)
  tab.set_printing(true)
  expect tab.is_visible("Dear all,") and not tab.is_visible(reminder)
}

test "a tab that slept through the other tab's save finds out at its next change" {
  tab = with_two_unsaved()
  tab.store(:unsent, "class-voyage", json.encode(voyage_of(["Cy"])), is_heard: false)
  answer(tab, "Dot", false)
  expect tab.texts(advice) == [overtaken_warning]
}

test "an overtaken tab can still start again, even if that isn't saved at once" {
  tab = with_two_unsaved()
  check_in_elsewhere("Cy")
  is_full = each(true, false)
  tab.set_storage_full(is_full)
  for button in ["Logbook", "Start again", "Erase it"] { tab.click(button) }
  expect tab.texts(advice) == if is_full { [usual_warning] } else { [] }
  expect not tab.has_text(css("body"), "Another tab")
}
