import json
import test_tabs { BrowserTab, css, open_tab, role, wait }
import ./fixtures { day, log_not_met, voyage_of }
import ./page_steps {
  answer_on, ask, copy_to_other_browser, member_cards, open_day, open_with, reopen, undo,
}
import ./voyage { Voyage }

with test_tabs

const question = css("blockquote")

// Ann has come every week, and Dot on March 1. It's now March 15, when Dot has changed her target
// to "Swim a length" and checked in.
fn after_dots_new_target() -> BrowserTab {
  var voyage = Voyage()
  for name in ["Ann", "Dot"] { voyage.add_member(name, "Get into the water") }
  voyage.set_sail(1, day(0))
  for number in [0, 7, 14] { log_not_met(edit voyage, number, [0]) }
  log_not_met(edit voyage, 0, [1])

  tab = reopen(open_with(voyage), 14)
  ask(tab, "Dot")
  tab.click("Change my target")
  give_target(tab, "Swim a length")
  tab.click("Not this time")
  tab
}

fn give_target(tab: BrowserTab, target: Str) {
  tab.type("Their own target for a session", target)
  tab.click("Save")
}

fn targets_on_dots_card(tab: BrowserTab) -> List<Text> {
  member_cards(tab, "Lantern Rock")[1].lines.filter(it => it.contains("target"))
}

test "a forgotten check-in is about the target of its time, and a new target keeps its cheer" {
  var tab = after_dots_new_target()
  open_day(tab, "2027-03-08")
  ask(tab, "Dot")
  expect tab.texts(question) == ["Get into the water"]
  for button in ["Yes, I met it", "Done", "Today", "Go ashore", "Sail on"] { tab.click(button) }
  expect targets_on_dots_card(tab) == ["You reached your target: “Get into the water”"]

  tab = reopen(tab, 7)
  ask(tab, "Dot")
  expect tab.texts(question) == ["Swim a length"]
  tab.click("Yes, I met it")
  expect tab.texts(css(".news li")) == ["Dot has reached a personal target!"]

  open_day(tab, "2027-03-01")
  undo(tab, "Dot")
  ask(tab, "Dot")
  expect tab.texts(question) == ["Get into the water"]
  for button in ["Cancel", "Done"] { tab.click(button) }
  open_day(tab, "2027-03-17")
  ask(tab, "Dot")
  expect tab.texts(question) == ["Swim a length"]
}

// It's left at the question about March 8.
fn with_target_for_march_8(tab: BrowserTab, target: Str) {
  open_day(tab, "2027-03-08")
  ask(tab, "Dot")
  tab.click("Change my target")
  give_target(tab, target)
}

fn expect_two_widths_once(tab: BrowserTab) {
  expect targets_on_dots_card(tab) == ["You reached your target: “Walk two widths”"]
  tab.click("Crew")
  expect tab.texts(css(".crew small")) == ["Get into the water", "Swim a length"]
}

test "for an earlier day, Change my target changes that check-in alone" {
  tab = after_dots_new_target()
  with_target_for_march_8(tab, " \u{200b}")
  expect tab.texts(role(:alert)) == ["Please give a target. Any size will do."]
  give_target(tab, "é".repeat(81))
  expect tab.texts(role(:alert)) == ["Please shorten the target to 80 letters."]
  give_target(tab, "é".repeat(80))
  tab.click("Change my target")
  expect tab.value("Their own target for a session") == "é".repeat(80)
  give_target(tab, " Walk  two widths ")
  expect tab.texts(question) == ["Walk two widths"]
  for button in ["Yes, I met it", "Done", "Today", "Go ashore", "Sail on"] { tab.click(button) }
  expect_two_widths_once(tab)
  tab.reload()
  expect_two_widths_once(tab)
  expect_two_widths_once(copy_to_other_browser(tab))
}

test "a target for an earlier day is forgotten if the question is cancelled" {
  tab = after_dots_new_target()
  saved = tab.stored(:unsent, "class-voyage")
  with_target_for_march_8(tab, "Walk two widths")
  if each(true, false) { tab.click("Cancel") } else { tab.press("escape") }
  expect tab.stored(:unsent, "class-voyage") == saved
  ask(tab, "Dot")
  expect tab.texts(question) == ["Get into the water"]
}

test "a target for an earlier day doesn't replace one that another tab has saved meanwhile" {
  tab = after_dots_new_target()
  with_target_for_march_8(tab, "Walk two widths")
  answer_on(open_tab("/"), "2027-03-08", "Dot", false)
  expect tab.texts(question) == ["Get into the water"]
  for button in ["Yes, I met it", "Done", "Today", "Go ashore", "Sail on"] { tab.click(button) }
  expect targets_on_dots_card(tab) == ["You reached your target: “Get into the water”"]
}

test "a target that was chosen for Dot isn't given to Cy, who has her place in a restored voyage" {
  tab = after_dots_new_target()
  with_target_for_march_8(tab, "Walk two widths")
  if each(true, false) { tab.click("Change my target") }
  tab.store(:unsent, "class-voyage", json.encode(voyage_of(["Ann", "Cy"])))
  expect tab.texts(question) == ["Keep moving"]
}

test "in the Logbook, Change my target changes the member only while the day is today" {
  tab = after_dots_new_target()
  open_day(tab, "2027-03-15")
  undo(tab, "Dot")
  ask(tab, "Dot")
  tab.click("Change my target")
  is_past_midnight = each(true, false)
  if is_past_midnight { wait(16h) }
  give_target(tab, "Float")
  expect tab.texts(question) == ["Float"]
  for button in ["Not this time", "Done", "Crew"] { tab.click(button) }
  expect tab.texts(css(".crew small"))[1]
    == if is_past_midnight { "Swim a length" } else { "Float" }
}
