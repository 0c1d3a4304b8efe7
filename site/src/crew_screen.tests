import test_tabs { css }
import ./helpers { answer, open_with, voyage_of }

test "the crew can change at sea, and the island stays where it is" with test_tabs {
  tab = open_with(voyage_of(["Ada", "Cy", "Dot"]))
  answer(tab, "Cy", true)
  tab.click("Crew")
  tab.type("Name", "Bert")
  tab.click("Get into the water")
  tab.click("Add to the crew")
  for name in ["Cy", "Dot"] {
    tab.click("Change {name}")
    tab.click("Take off the list")
  }

  tab.click("Today")
  expect tab.texts(css(".names button")) == ["Ada", "Bert", "Cy"]
  expect tab.texts(css(".progress h2")) == ["15 miles to Lantern Rock"]
}
