import json
import test_tabs { BrowserTab, css, open_tab, role, wait }
import ./fixtures { class_of_four, log_met, log_not_met, voyage_of }
import ./page_steps {
  answer, answer_on, ask, checked_in, copy_to_other_browser, headline, member_cards, open_day,
  open_with, reopen, undo, wait_out_bounce,
}

with test_tabs

const question = css("blockquote")

test "a second tap changes the answer or undoes it, and never counts twice" {
  tab = open_with(class_of_four())
  answer(tab, "Ada", true)
  answer(tab, "Ada", true)
  expect tab.texts(headline) == ["21 miles to Lantern Rock"]
  answer(tab, "Ada", false)
  expect tab.texts(headline) == ["22 miles to Lantern Rock"]
  tab.click("Ada")
  expect tab.texts(css(".answers [aria-pressed=true]")) == ["Not this time"]
  wait_out_bounce()
  tab.click("Undo this check-in")
  expect tab.texts(headline) == ["24 miles to Lantern Rock"] and tab.texts(checked_in) == []
}

test "a wrong name can be left without answering" {
  tab = open_with(class_of_four())
  ask(tab, "Ada")
  tab.click("Cancel")
  tab.click("Bert")
  tab.press("escape")
  expect tab.texts(checked_in) == [] and tab.count(css("dialog")) == 0
}

test "the answers take no taps for the first half second, and don't wait again after a form" {
  tab = open_with(class_of_four())
  tab.click("Ada")
  expect tab.attribute(css(".answers"), "inert") is not none
  wait(600ms)
  expect tab.attribute(css(".answers"), "inert") is none
  for button in ["Change my target", "Cancel"] { tab.click(button) }
  expect tab.attribute(css(".answers"), "inert") is none
}

test "a member changes their own target, and is celebrated on first meeting it" {
  var voyage = class_of_four()
  log_met(edit voyage, -7, [1])
  tab = open_with(voyage)
  ask(tab, "Ada")
  tab.click("Change my target")
  tab.click("Walk two widths")
  tab.click("Save")
  expect tab.texts(question) == ["Walk two widths"]
  tab.click("Yes, I met it")
  expect tab.texts(css(".news li")) == ["Ada has reached a personal target!"]
}

test "an answer that has been given is still about the target of the time" {
  var voyage = class_of_four()
  log_met(edit voyage, 0, [1])
  voyage.revise_member(1, "Ada", "Swim a length", false)
  tab = open_with(voyage)
  tab.click("Ada")
  expect tab.texts(question) == ["Keep moving"]
}

test "two tabs that take answers at once lose none, and count none twice" {
  first = open_with(class_of_four())
  second = open_tab("/")
  first.click("Ada")
  answer(second, "Bert", true)
  answer(second, "Ada", false)
  first.click("Yes, I met it")
  for tab in [first, second] {
    expect tab.texts(headline) == ["18 miles to Lantern Rock"]
    expect tab.texts(checked_in) == ["Ada", "Bert"]
  }
}

test "a question closes if another tab restores a voyage without that member" {
  tab = open_with(class_of_four())
  tab.click("Bert")
  tab.store(:unsent, "class-voyage", json.encode(voyage_of(["Dot"])))
  expect tab.count(css("dialog")) == 0 and tab.texts(css(".names button")) == ["Dot"]
}

test "the thanks is the same whether or not the target was met" {
  tab = open_with(voyage_of(["Ann", "Bo"]))
  answer(tab, "Ann", true)
  expect tab.is_visible("Welcome aboard, Ann! You moved the boat.")
  answer(tab, "Bo", false)
  expect tab.is_visible("Welcome aboard, Bo! You moved the boat.")
}

// Every line on the screen, but for those with the chart's figures.
fn seen_by_the_queue(tab: BrowserTab) -> List<Text> {
  figures = tab.texts(css(".progress h2, .progress p"))
  tab.screen()
    .lines()
    .filter(line => not figures.has(line) and not line.starts_with("(The boat is "))
    .map(line => "{line}")
}

// Reaching a new target or an island is cheered, so none of these is such a day.
test "whatever the occasion, only the chart's figures tell a yes from a no" {
  (earlier, greeting): (List<Int>, Text) = each(
    ([], "Welcome aboard, Dot!"),
    ([-7], "Thank you, Dot!"),
    ([-21], "Welcome back, Dot! It's lovely to see you."),
    ([-9, -8, -7, -6, -5, -4, -3, -2, -1], "It's Dot's 10th session!"),
  )
  var voyage = voyage_of(["Dot", "Ada", "Bert", "Cy", "Eve", "Flo", "Gus"])
  for number in [-14, -7] { log_met(edit voyage, number, [1]) }
  for number in earlier { log_met(edit voyage, number, [0]) }

  seen = [true, false].map(is_met => {
    tab = open_with(voyage)
    answer(tab, "Dot", is_met)
    seen_by_the_queue(tab)
  })

  expect seen[0] == seen[1]
  expect seen[0].any(line => line.starts_with("{greeting} You moved the boat."))
}

test "one person's thanks don't cover the next person's question" {
  tab = open_with(class_of_four())
  answer(tab, "Ada", true)
  expect tab.is_visible(css(".toast"))
  tab.click("Bert")
  expect not tab.is_visible(css(".toast"))
}

test "an earlier thanks doesn't come back when the latest goes" {
  tab = open_with(class_of_four())
  for name in ["Ada", "Bert"] { answer(tab, name, true) }
  expect tab.count(css(".toast")) == 1
  if each(true, false) { tab.click("OK") } else { wait(6s) }
  expect tab.count(css(".toast")) == 0
}

// Ann has come every week, and Dot on March 1. It's now March 15, when Dot has changed her target
// to "Swim a length" and checked in.
fn after_dots_new_target() -> BrowserTab {
  var voyage = voyage_of(["Ann", "Dot"], target: "Get into the water")
  for number in [0, 7, 14] { log_not_met(edit voyage, number, [0]) }
  log_not_met(edit voyage, 0, [1])

  tab = reopen(open_with(voyage), 14)
  ask(tab, "Dot")
  tab.click("Change my target")
  give_target(tab, "Swim a length")
  tab.click("Not this time")
  tab
}

fn give_target(tab: BrowserTab, target: Str) {
  tab.type("Their own target for a session", target)
  tab.click("Save")
}

fn targets_on_dots_card(tab: BrowserTab) -> List<Text> {
  member_cards(tab, "Lantern Rock")[1].lines.filter(it => it.contains("target"))
}

test "a forgotten check-in is about the target of its time, and a new target keeps its cheer" {
  var tab = after_dots_new_target()
  open_day(tab, "2027-03-08")
  ask(tab, "Dot")
  expect tab.texts(question) == ["Get into the water"]
  for button in ["Yes, I met it", "Done", "Today", "Go ashore", "Sail on"] { tab.click(button) }
  expect targets_on_dots_card(tab) == ["You reached your target: “Get into the water”"]

  tab = reopen(tab, 7)
  ask(tab, "Dot")
  expect tab.texts(question) == ["Swim a length"]
  tab.click("Yes, I met it")
  expect tab.texts(css(".news li")) == ["Dot has reached a personal target!"]

  open_day(tab, "2027-03-01")
  undo(tab, "Dot")
  ask(tab, "Dot")
  expect tab.texts(question) == ["Get into the water"]
  for button in ["Cancel", "Done"] { tab.click(button) }
  open_day(tab, "2027-03-17")
  ask(tab, "Dot")
  expect tab.texts(question) == ["Swim a length"]
}

// It's left at the question about March 8.
fn with_target_for_march_8(tab: BrowserTab, target: Str) {
  open_day(tab, "2027-03-08")
  ask(tab, "Dot")
  tab.click("Change my target")
  give_target(tab, target)
}

fn expect_two_widths_once(tab: BrowserTab) {
  expect targets_on_dots_card(tab) == ["You reached your target: “Walk two widths”"]
  tab.click("Crew")
  expect tab.texts(css(".crew small")) == ["Get into the water", "Swim a length"]
}

test "for an earlier day, Change my target changes that check-in alone" {
  tab = after_dots_new_target()
  with_target_for_march_8(tab, " \u{200b}")
  expect tab.texts(role(:alert)) == ["Please give a target. Any size will do."]
  give_target(tab, "é".repeat(81))
  expect tab.texts(role(:alert)) == ["Please shorten the target to 80 letters."]
  give_target(tab, "é".repeat(80))
  tab.click("Change my target")
  expect tab.value("Their own target for a session") == "é".repeat(80)
  give_target(tab, " Walk  two widths ")
  expect tab.texts(question) == ["Walk two widths"]
  for button in ["Yes, I met it", "Done", "Today", "Go ashore", "Sail on"] { tab.click(button) }
  expect_two_widths_once(tab)
  tab.reload()
  expect_two_widths_once(tab)
  expect_two_widths_once(copy_to_other_browser(tab))
}

test "a target for an earlier day outlasts a cancelled form, and stays with that check-in alone" {
  var voyage = voyage_of(["Ann", "Dot"], target: "Get into the water")
  log_not_met(edit voyage, 0, [0, 1])
  tab = reopen(open_with(voyage), 14)
  open_day(tab, "2027-03-08")
  ask(tab, "Dot")
  tab.click("Change my target")
  expect tab.texts(css("dialog form label")) == ["Their own target for a session"]
  give_target(tab, "Float")
  tab.click("Change my target")
  tab.type("Their own target for a session", "Dive")
  tab.click("Cancel")
  expect tab.texts(question) == ["Float"]

  tab.click("Not this time")
  ask(tab, "Dot")
  expect tab.texts(question) == ["Float"]
  expect tab.texts(css(".check-in .row button"))
    == ["My proud moment", "Undo this check-in", "Cancel"]
  tab.click("Cancel")
  ask(tab, "Ann")
  expect tab.texts(question) == ["Get into the water"]
  for button in ["Cancel", "Done", "Today"] { tab.click(button) }
  ask(tab, "Dot")
  expect tab.texts(question) == ["Get into the water"]
}

test "a target for an earlier day is forgotten if the question is cancelled" {
  tab = after_dots_new_target()
  saved = tab.stored(:unsent, "class-voyage")
  with_target_for_march_8(tab, "Walk two widths")
  if each(true, false) { tab.click("Cancel") } else { tab.press("escape") }
  expect tab.stored(:unsent, "class-voyage") == saved
  ask(tab, "Dot")
  expect tab.texts(question) == ["Get into the water"]
}

test "a target for an earlier day doesn't replace one that another tab has saved meanwhile" {
  tab = after_dots_new_target()
  with_target_for_march_8(tab, "Walk two widths")
  answer_on(open_tab("/"), "2027-03-08", "Dot", false)
  expect tab.texts(question) == ["Get into the water"]
  for button in ["Yes, I met it", "Done", "Today", "Go ashore", "Sail on"] { tab.click(button) }
  expect targets_on_dots_card(tab) == ["You reached your target: “Get into the water”"]
}

test "a target that was chosen for Dot isn't given to Cy, who has her place in a restored voyage" {
  tab = after_dots_new_target()
  with_target_for_march_8(tab, "Walk two widths")
  if each(true, false) { tab.click("Change my target") }
  tab.store(:unsent, "class-voyage", json.encode(voyage_of(["Ann", "Cy"])))
  expect tab.texts(question) == ["Keep moving"]
}

test "in the Logbook, Change my target changes the member only while the day is today" {
  tab = after_dots_new_target()
  open_day(tab, "2027-03-15")
  undo(tab, "Dot")
  ask(tab, "Dot")
  tab.click("Change my target")
  is_past_midnight = each(true, false)
  if is_past_midnight { wait(16h) }
  give_target(tab, "Float")
  expect tab.texts(question) == ["Float"]
  for button in ["Not this time", "Done", "Crew"] { tab.click(button) }
  expect tab.texts(css(".crew small"))[1]
    == if is_past_midnight { "Swim a length" } else { "Float" }
}
