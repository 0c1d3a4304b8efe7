import json
import test_tabs { css }
import ./helpers { answer, open_with, voyage_of }

test "the crew can change at sea, and the island stays where it is" with test_tabs {
  tab = open_with(voyage_of(["Ada", "Cy", "Dot"]))
  answer(tab, "Cy", true)
  tab.click("Crew")
  tab.type("Name", "Bert")
  tab.click("Get into the water")
  tab.click("Add to the crew")
  for name in ["Cy", "Dot"] {
    tab.click("Change {name}")
    tab.click("Take off the list")
  }

  tab.click("Today")
  expect tab.texts(css(".names button")) == ["Ada", "Bert", "Cy"]
  expect tab.texts(css(".progress h2")) == ["15 miles to Lantern Rock"]
}

test "a member's form closes if another tab restores a voyage without them" with test_tabs {
  tab = open_with(voyage_of(["Ada", "Bert"]), "/?screen=crew")
  tab.click("Change Bert")
  tab.store(:unsent, "class-voyage", json.encode(voyage_of(["Dot"])))
  expect tab.count(css("dialog")) == 0 and tab.texts(css(".crew b")) == ["Dot"]
}

test "a form that was opened for Bert can't rename Cy, who has his place in a restored voyage"
    with test_tabs {
  tab = open_with(voyage_of(["Ada", "Bert"]), "/?screen=crew")
  tab.click("Change Bert")
  tab.store(:unsent, "class-voyage", json.encode(voyage_of(["Ada", "Cy"])))
  if tab.count(css("dialog")) > 0 { tab.click("Save") }
  expect tab.texts(css(".crew b")) == ["Ada", "Cy"]
}
