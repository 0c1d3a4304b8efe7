import test_tabs { css, open_tab }
import ./helpers { answer }

test "the sample has a return and a landfall within five taps, and saves nothing" with test_tabs {
  tab = open_tab("/")
  tab.type("Name", "Ada")
  tab.click("Walk two widths")
  tab.click("Add to the crew")
  saved = tab.stored(:unsent, "class-voyage")
  expect saved is not none

  tab.click("Try a sample class")
  for name in ["Dot", "Arthur", "Beryl", "Clive", "Edna"] { answer(tab, name, name < "D") }
  tab.click("Go ashore")
  expect tab.texts(css(".returns")) == ["Welcome back, Dot!"]
  tab.click("Sail on")
  tab.click("Start your own class")
  expect tab.texts(css(".crew b")) == ["Ada"] and tab.stored(:unsent, "class-voyage") == saved
}
