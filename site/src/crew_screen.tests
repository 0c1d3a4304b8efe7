import test_tabs { css }
import ./fixtures { voyage_of }
import ./page_steps { add_to_crew, answer, headline, open_with, take_off }

test "the crew can change at sea, and the island stays where it is" with test_tabs {
  tab = open_with(voyage_of(["Ada", "Cy", "Dot"]))
  answer(tab, "Cy", true)
  tab.click("Crew")
  add_to_crew(tab, "Bert")
  for name in ["Cy", "Dot"] { take_off(tab, name) }
  tab.click("Today")
  expect tab.texts(css(".names button")) == ["Ada", "Bert", "Cy"]
  expect tab.texts(headline) == ["15 miles to Lantern Rock"]
}
