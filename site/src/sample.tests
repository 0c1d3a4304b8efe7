import test_tabs { css, open_tab }
import ./page_steps { add_to_crew, answer, member_cards }

test "the sample has a return and a landfall within five taps, and saves nothing" with test_tabs {
  tab = open_tab("/")
  add_to_crew(tab, "Ada")
  saved = tab.stored(:unsent, "class-voyage")
  expect saved is not none

  tab.click("Try a sample class")
  for name in ["Dot", "Arthur", "Beryl", "Clive", "Edna"] { answer(tab, name, name < "D") }
  tab.click("Go ashore")
  expect tab.texts(css(".returns")) == ["Welcome back, Dot!"]
  tab.click("Sail on")
  tab.click("Start your own class")
  expect tab.texts(css(".crew b")) == ["Ada"] and tab.stored(:unsent, "class-voyage") == saved
}

test "the sample has proud moments, on an old postcard and on the next" with test_tabs {
  tab = open_tab("/")
  tab.click("Try a sample class")
  for name in ["Dot", "Arthur", "Beryl", "Clive"] { answer(tab, name, true) }
  for target in ["Go ashore", "Sail on"] { tab.click(target) }
  moments = ["Rubber Duck Reef", "Second Wind"].map(island => {
    member_cards(tab, island).flat_map(it => it.lines).filter(line => line.contains(", 2027: “"))
  })

  expect moments == [
    ["February 1, 2027: “Managed the steps”"],
    [
      "February 22, 2027: “Floated with my eyes shut”",
      "February 19, 2027: “Crossed the shallow end without the rail”",
      "February 15, 2027: “Put my own socks on afterwards”",
    ],
  ]
}
