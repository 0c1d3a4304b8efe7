import json
import test_tabs { BrowserTab, css, open_blank_tab, role }
import ./fixtures { log_met, voyage_of }
import ./page_steps { add_to_crew, answer, choose_backup, member_cards, open_with, take_off }

test "a sentence that ends in an initial has one full stop" with test_tabs {
  names = ["Ann", "Margaret", "Margaret T."]
  tab = open_with(voyage_of(names.map(name => name[..]), usually_come: 1))
  for name in names { answer(tab, name, false) }
  tab.click("Go ashore")
  expect tab.texts(css(".aboard")) == ["Aboard: Ann, Margaret and Margaret T."]
  tab.click("Sail on")
  tab.click("Crew")
  add_to_crew(tab, "Margaret T.")
  expect tab.texts(role(:alert))
    == ["There's already someone called Margaret T. An initial would tell them apart."]
}

fn has_doubled_stop(tab: BrowserTab) -> Bool {
  tab.texts(css("body")).any(it => it.contains("..") or it.contains(". ."))
}

// It passes through every screen, and every sentence that has a name in it.
fn tour(tab: BrowserTab, name: Str) {
  answer(tab, name, true)
  tab.click("Go ashore")
  expect tab.count(css(".aboard, .returns, .milestones, .horizon")) == 4
  tab.click("Sail on")
  expect member_cards(tab, "Lantern Rock").size == 2
  tab.click("Crew")
  add_to_crew(tab, name)
  expect tab.has_text(role(:alert), "already someone called")
  take_off(tab, name)
  tab.click("Add to the crew")
  expect tab.has_text(role(:alert), "Off the list")

  for screen in ["Chart", "Logbook"] { tab.click(screen) }
  twins =
    (tab.stored(:unsent, "class-voyage") else panic("nothing is saved")).replace("Ann B.", name)
  choose_backup(tab, twins)
  expect tab.has_text(css(".toasts"), "two members called")
  tab.store(:unsent, "class-voyage", twins)
  expect tab.has_text(css(".alert"), "two members called")
}

// A date in Russian ends in a full stop too, and a backup may have a space after a name.
test "no screen or card doubles a full stop, whatever a name or a date ends in" with test_tabs {
  set_time_limit(120s)
  (saved_name, language) = each(("Margaret T.", "en"), ("Margaret T. ", "en"), ("Margaret", "ru"))
  var voyage = voyage_of(["Ann B.", "Someone"])
  for number in -30..-21 { log_met(edit voyage, number, [1]) }
  for number in -7..=0 { log_met(edit voyage, number, [0]) }
  tab = open_blank_tab()
  tab.set_language(language)
  tab.visit("/")
  tab.store(:unsent, "class-voyage", json.encode(voyage).replace("Someone", saved_name))
  always(() => not has_doubled_stop(tab), () => tour(tab, saved_name.trim()))
}
