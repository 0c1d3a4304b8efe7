// What the tests do on the page, and what they read from it.
import json
import test_tabs { BrowserTab, css, open_tab, wait }
import ./voyage { Voyage }

// Opens the page in a browser that has this voyage saved.
pub fn open_with(voyage: Voyage, address: Str = "/") -> BrowserTab {
  tab = open_tab(address)
  tab.store(:unsent, "class-voyage", json.encode(voyage))
  tab.reload()
  tab
}

// Closes the page, and opens it again on a later day.
pub fn reopen(tab: BrowserTab, days_later: Int) -> BrowserTab {
  tab.close()
  wait(24h * days_later)
  open_tab("/")
}

pub fn answer(tab: BrowserTab, name: Str, is_met: Bool) {
  tab.click(name)
  wait(1s)
  tab.click(if is_met { "Yes, I met it" } else { "Not this time" })
}

// This goes to the Crew screen, and stays there.
pub fn switch_no_fuss(tab: BrowserTab, name: Str) {
  for target in ["Crew", "Change {name}", "No fuss, please", "Save"] { tab.click(target) }
}

pub fn open_moment(tab: BrowserTab, name: Str) {
  tab.click(name)
  wait(1s)
  tab.click("My proud moment")
}

pub fn write_moment(tab: BrowserTab, name: Str, words: Str) {
  open_moment(tab, name)
  tab.type("My proud moment", words)
  tab.click("Save")
}

pub fn choose_card(tab: BrowserTab, name: Str) {
  wait(1s)
  tab.click("Card for {name}")
}

pub data SeenCard { lines: List<Text>, has_dolphin: Bool }

// Reads each member's card from an island, and ends on the Postcards screen.
pub fn member_cards(tab: BrowserTab, island: Str) -> List<SeenCard> {
  for target in ["Postcards", "Postcard from {island}", "Members' cards"] { tab.click(target) }
  var cards = List<SeenCard>()
  for name in tab.texts(css(".addressees button")) {
    choose_card(tab, name)
    cards.push(SeenCard {
      lines: tab.texts(css(".message > p")),
      has_dolphin: tab.count(css(".dolphin")) > 0,
    })

    tab.click("Back to the names")
  }

  for target in ["Back to the postcard", "Close"] { tab.click(target) }
  cards
}
