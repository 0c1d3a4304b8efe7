import json
import test_tabs { BrowserTab, css, open_tab, wait }
import time { Date }
import ./voyage { Voyage }

// The tests count their days from Monday, March 1, 2027, which is the date in a page test.
pub fn day(number: Int) -> Date {
  Date { year: 2027, month: 3, day: 1 }.plus_days(number) else panic("the day is out of range")
}

// A voyage that set sail on day 0 and meets once a week, so its first leg is 6 miles a member.
pub fn voyage_of(names: [Str]) -> Voyage {
  var voyage = Voyage()
  for name in names { voyage.add_member(name, "Keep moving") }
  voyage.set_sail(1, day(0))
  voyage
}

// These members all come on one day, and meet their targets.
pub fn hold_session(edit voyage: Voyage, number: Int, members: [Size]) {
  for member in members { voyage.check_in(day(number), member, true, day(number)) }
}

// These members all come on one day, and say "Not this time".
pub fn hold_hard_session(edit voyage: Voyage, number: Int, members: [Size]) {
  for member in members { voyage.check_in(day(number), member, false, day(number)) }
}

// Everyone comes on March 1, and Ann and Bo on March 8, 15 and 29. That's just the 18 miles to
// Lantern Rock, and they haven't gone ashore yet.
pub fn march_class() -> Voyage {
  var voyage = voyage_of(["Ann", "Bo", "Dot"])
  hold_hard_session(edit voyage, 0, [0, 1, 2])
  for number in [7, 14, 28] { hold_hard_session(edit voyage, number, [0, 1]) }
  voyage
}

// Opens the page in a browser that has this voyage saved.
pub fn open_with(voyage: Voyage, address: Str = "/") -> BrowserTab {
  tab = open_tab(address)
  tab.store(:unsent, "class-voyage", json.encode(voyage))
  tab.reload()
  tab
}

// Closes the page, and opens it again on a later day.
pub fn reopen(tab: BrowserTab, days_later: Int) -> BrowserTab {
  tab.close()
  wait(24h * days_later)
  open_tab("/")
}

pub fn answer(tab: BrowserTab, name: Str, is_met: Bool) {
  tab.click(name)
  wait(1s)
  tab.click(if is_met { "Yes, I met it" } else { "Not this time" })
}

pub fn set_no_fuss(edit voyage: Voyage, id: Size, wants_no_fuss: Bool) {
  member = voyage.crew.members[id]
  voyage.revise_member(id, member.name, member.target, wants_no_fuss)
}

// Ann, Bo and Dot come on March 1, 8 and 15, and Eve never does. Dot meets two targets, and
// writes a proud moment. They've reached Lantern Rock, and haven't gone ashore yet.
pub fn off_lantern_rock() -> Voyage {
  var voyage = Voyage()
  for name in ["Ann", "Bo", "Dot", "Eve"] { voyage.add_member(name, "Get into the water") }
  voyage.set_sail(1, day(0), usually_come: 3)
  for number in [0, 7, 14] { hold_hard_session(edit voyage, number, [0, 1]) }
  hold_hard_session(edit voyage, 0, [2])
  hold_session(edit voyage, 7, [2])
  voyage.set_moment(day(7), 2, "  Managed   the steps ")
  voyage.revise_member(2, "Dot", "Walk two widths", false)
  hold_session(edit voyage, 14, [2])
  voyage
}

// Then only Ann and Bo come, until they go ashore on April 19.
pub fn at_teapot_island() -> Voyage {
  var voyage = off_lantern_rock()
  expect voyage.go_ashore(day(14))
  for number in [21, 28, 35, 42, 49] { hold_hard_session(edit voyage, number, [0, 1]) }
  expect voyage.go_ashore(day(49))
  voyage
}

// Then Bo and Dot ask for no fuss, Dot comes back, and all four go ashore on May 3.
pub fn at_two_palms_cay() -> Voyage {
  var voyage = at_teapot_island()
  for id in [1, 2] { set_no_fuss(edit voyage, id, true) }
  hold_hard_session(edit voyage, 56, [0, 1, 2])
  hold_hard_session(edit voyage, 63, [0, 1, 2, 3])
  expect voyage.go_ashore(day(63))
  voyage
}

// This goes to the Crew screen, and stays there.
pub fn switch_no_fuss(tab: BrowserTab, name: Str) {
  for target in ["Crew", "Change {name}", "No fuss, please", "Save"] { tab.click(target) }
}

pub fn open_moment(tab: BrowserTab, name: Str) {
  tab.click(name)
  wait(1s)
  tab.click("My proud moment")
}

pub fn write_moment(tab: BrowserTab, name: Str, words: Str) {
  open_moment(tab, name)
  tab.type("My proud moment", words)
  tab.click("Save")
}

pub fn choose_card(tab: BrowserTab, name: Str) {
  wait(1s)
  tab.click("Card for {name}")
}

pub data SeenCard { lines: List<Text>, has_dolphin: Bool }

// Reads each member's card from an island, and ends on the Postcards screen.
pub fn member_cards(tab: BrowserTab, island: Str) -> List<SeenCard> {
  for target in ["Postcards", "Postcard from {island}", "Members' cards"] { tab.click(target) }
  var cards = List<SeenCard>()
  for name in tab.texts(css(".addressees button")) {
    choose_card(tab, name)
    cards.push(SeenCard {
      lines: tab.texts(css(".message > p")),
      has_dolphin: tab.count(css(".dolphin")) > 0,
    })

    tab.click("Back to the names")
  }

  for target in ["Back to the postcard", "Close"] { tab.click(target) }
  cards
}
