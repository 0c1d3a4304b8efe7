import test_tabs { BrowserTab, css, role }
import ./helpers { answer, day, open_with }
import ./voyage { Voyage }

fn try_adding(tab: BrowserTab, name: Str) {
  tab.click("Crew")
  tab.type("Name", name)
  for button in ["Get into the water", "Add to the crew"] { tab.click(button) }
}

test "a sentence that ends in an initial has one full stop" with test_tabs {
  names = ["Ann", "Margaret", "Margaret T."]
  var voyage = Voyage()
  for name in names { voyage.add_member(name, "Get into the water") }
  voyage.set_sail(1, day(0), usually_come: 1)
  tab = open_with(voyage)
  for name in names { answer(tab, name, false) }
  tab.click("Go ashore")
  expect tab.texts(css(".aboard")) == ["Aboard: Ann, Margaret and Margaret T."]
  tab.click("Sail on")
  try_adding(tab, "Margaret T.")
  expect tab.texts(role(:alert))
    == ["There's already someone called Margaret T. An initial would tell them apart."]
}
