import test_tabs { BrowserTab, css, wait }
import ./helpers { day, hold_hard_session, member_cards, open_with, reopen }
import ./voyage { Voyage }

with test_tabs

const question = css("blockquote")

// Ann has come every week, and Dot on March 1. It's now March 15, when Dot has changed her target
// to "Swim a length" and checked in.
fn after_dots_new_target() -> BrowserTab {
  var voyage = Voyage()
  for name in ["Ann", "Dot"] { voyage.add_member(name, "Get into the water") }
  voyage.set_sail(1, day(0))
  for number in [0, 7, 14] { hold_hard_session(edit voyage, number, [0]) }
  hold_hard_session(edit voyage, 0, [1])

  tab = reopen(open_with(voyage), 14)
  ask(tab, "Dot")
  tab.click("Change my target")
  give_target(tab, "Swim a length")
  tab.click("Not this time")
  tab
}

fn ask(tab: BrowserTab, name: Str) {
  tab.click(name)
  wait(1s)
}

fn ask_about(tab: BrowserTab, name: Str, date: Str) {
  tab.click("Logbook")
  tab.type("The day it was held", date)
  tab.click("Open that day")
  ask(tab, name)
}

fn give_target(tab: BrowserTab, target: Str) {
  tab.type("Their own target for a session", target)
  tab.click("Save")
}

fn targets_on_dots_card(tab: BrowserTab) -> List<Text> {
  member_cards(tab, "Lantern Rock")[1].lines.filter(it => it.contains("target"))
}

test "a forgotten check-in is about the target of its time, and a new target keeps its cheer" {
  var tab = after_dots_new_target()
  ask_about(tab, "Dot", "2027-03-08")
  expect tab.texts(question) == ["Get into the water"]
  for button in ["Yes, I met it", "Done", "Today", "Go ashore", "Sail on"] { tab.click(button) }
  expect targets_on_dots_card(tab) == ["You reached your target: “Get into the water”"]

  tab = reopen(tab, 7)
  ask(tab, "Dot")
  expect tab.texts(question) == ["Swim a length"]
  tab.click("Yes, I met it")
  expect tab.texts(css(".news li")) == ["Dot has reached a personal target!"]

  ask_about(tab, "Dot", "2027-03-01")
  tab.click("Undo this check-in")
  ask(tab, "Dot")
  expect tab.texts(question) == ["Get into the water"]
  for button in ["Cancel", "Done"] { tab.click(button) }
  ask_about(tab, "Dot", "2027-03-17")
  expect tab.texts(question) == ["Swim a length"]
}
