// What the tests do on the page, and what they read from it.
import json
import test_tabs { BoundingBox, BrowserTab, css, open_tab, wait }
import ./voyage { Voyage }

pub const headline = css(".progress h2")
pub const checked_in = css(".names [aria-pressed=true]")

pub fn foot(box: BoundingBox) -> F64 { box.y + box.height }

// Opens the page in a browser that has this voyage saved.
pub fn open_with(voyage: Voyage, address: Str = "/") -> BrowserTab {
  tab = open_tab(address)
  tab.store(:unsent, "class-voyage", json.encode(voyage))
  tab.reload()
  tab
}

// Closes the page, and opens it again on a later day.
pub fn reopen(tab: BrowserTab, days_later: Int) -> BrowserTab {
  tab.close()
  wait(24h * days_later)
  open_tab("/")
}

// The question and the list of members' cards take no taps for their first half second, in case a
// finger bounces.
pub fn wait_out_bounce() { wait(1s) }

// Opens a member's question, on Today or in a session of the Logbook.
pub fn ask(tab: BrowserTab, name: Str) {
  tab.click(name)
  wait_out_bounce()
}

pub fn answer(tab: BrowserTab, name: Str, is_met: Bool) {
  ask(tab, name)
  tab.click(if is_met { "Yes, I met it" } else { "Not this time" })
}

pub fn undo(tab: BrowserTab, name: Str) {
  ask(tab, name)
  tab.click("Undo this check-in")
}

pub fn open_moment(tab: BrowserTab, name: Str) {
  ask(tab, name)
  tab.click("My proud moment")
}

pub fn write_moment(tab: BrowserTab, name: Str, words: Str) {
  open_moment(tab, name)
  tab.type("My proud moment", words)
  tab.click("Save")
}

// Goes to the Logbook, and opens the session of a day such as "2027-03-08". Done closes it.
pub fn open_day(tab: BrowserTab, date: Str) {
  tab.click("Logbook")
  tab.type("The day it was held", date)
  tab.click("Open that day")
}

// This ends on the Logbook.
pub fn answer_on(tab: BrowserTab, date: Str, name: Str, is_met: Bool) {
  open_day(tab, date)
  answer(tab, name, is_met)
  tab.click("Done")
}

// This and `take_off` begin on the first screen or on Crew.
pub fn add_to_crew(tab: BrowserTab, name: Str, target: Str = "Get into the water") {
  tab.type("Name", name)
  tab.type("Their own target for a session", target)
  tab.click("Add to the crew")
}

pub fn take_off(tab: BrowserTab, name: Str) {
  for target in ["Change {name}", "Take off the list"] { tab.click(target) }
}

// This and `switch_no_fuss` go to Crew, and stay there.
pub fn rename(tab: BrowserTab, name: Str, new_name: Str) {
  for target in ["Crew", "Change {name}"] { tab.click(target) }
  tab.type("Name on the button", new_name)
  tab.click("Save")
}

pub fn switch_no_fuss(tab: BrowserTab, name: Str) {
  for target in ["Crew", "Change {name}", "No fuss, please", "Save"] { tab.click(target) }
}

// Gives this text to Restore a backup, which then refuses it or asks for a yes.
pub fn choose_backup(tab: BrowserTab, contents: Str) {
  tab.add_file("backup.json", "application/json", contents.bytes)
  tab.type(css("input[type=file]"), "backup.json")
}

pub fn restore(tab: BrowserTab, contents: Str) {
  choose_backup(tab, contents)
  tab.click("Restore")
}

// Downloads a backup, and restores it in another browser.
pub fn copy_to_other_browser(tab: BrowserTab) -> BrowserTab {
  for target in ["Logbook", "Download a backup"] { tab.click(target) }
  other = open_tab("/", browser: "tablet")
  restore(other, tab.downloads()[0].text())
  other
}

pub data SeenCard { lines: List<Text>, dolphins: Int = 0 }

const whole_message = ".message > p"

fn read_open_card(tab: BrowserTab, parts: Str) -> SeenCard {
  SeenCard { lines: tab.texts(css(parts)), dolphins: tab.count(css(".dolphin")) }
}

pub fn open_postcard(tab: BrowserTab, island: Str) {
  for target in ["Postcards", "Postcard from {island}"] { tab.click(target) }
}

// Reads the class's postcard, or the parts of it that a selector picks, and ends on Postcards.
pub fn read_postcard(tab: BrowserTab, island: Str, parts: Str = whole_message) -> SeenCard {
  open_postcard(tab, island)
  card = read_open_card(tab, parts)
  tab.click("Close")
  card
}

pub fn open_member_cards(tab: BrowserTab, island: Str) {
  open_postcard(tab, island)
  tab.click("Members' cards")
}

pub fn choose_card(tab: BrowserTab, name: Str) {
  wait_out_bounce()
  tab.click("Card for {name}")
}

// Reads each member's card from an island, and ends on Postcards.
pub fn member_cards(tab: BrowserTab, island: Str) -> List<SeenCard> {
  open_member_cards(tab, island)
  var cards = List<SeenCard>()
  for name in tab.texts(css(".addressees button")) {
    choose_card(tab, name)
    cards.push(read_open_card(tab, whole_message))
    tab.click("Back to the names")
  }

  for target in ["Back to the postcard", "Close"] { tab.click(target) }
  cards
}
