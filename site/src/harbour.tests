import test_tabs { BrowserTab, css, open_tab, role }
import ./page_steps { add_to_crew, answer, headline, open_with, take_off }
import ./voyage { Voyage }

with test_tabs

test "a class gathers its crew, and sets sail" {
  tab = open_tab("/")
  expect tab.is_disabled("Set sail")
  add_to_crew(tab, "Zoe", "Swim ten lengths")
  tab.type("Name", "Ada")
  tab.click("Walk two widths")
  tab.click("Add to the crew")
  expect tab.is_focused("Name") and tab.value("Name") == ""
  tab.reload()
  expect tab.texts(css(".crew b")) == ["Ada", "Zoe"]
  expect tab.texts(css(".crew small")) == ["Walk two widths", "Swim ten lengths"]
  tab.type("The class meets", "3")
  expect tab.has_text(css(".set-sail"), "For a crew of 2, the first island will be 36 miles away.")
  tab.click("Set sail")
  expect not tab.is_visible("Set sail")
}

const turnout = "How many usually come?"

fn in_harbour(listed: Int) -> BrowserTab {
  var voyage = Voyage()
  for name in ["Ann", "Bo"] { voyage.add_member(name, "Float") }
  for number in 3..=listed { voyage.add_member("Margaret {number}", "Float") }
  open_with(voyage)
}

fn previews(tab: BrowserTab, crew: Int, miles: Int) -> Bool {
  tab.texts(css(".set-sail [role=status]")) == [
    "For a crew of {crew}, the first island will be {miles} miles away. It won't move after that.",
  ]
}

test "the first island is placed for those who usually come, and everyone sails" {
  tab = in_harbour(20)
  expect previews(tab, 20, 240)
  tab.type(turnout, "8")
  expect previews(tab, 8, 96)
  add_to_crew(tab, "Zoe", "Float")
  expect previews(tab, 8, 96) and tab.value(turnout) == "8"
  tab.click("Set sail")
  expect tab.texts(headline) == ["96 miles to Lantern Rock"]
  expect tab.count(css(".names button")) == 21
  answer(tab, "Ann", true)
  answer(tab, "Bo", false)
  expect tab.texts(headline) == ["91 miles to Lantern Rock"]
}

test "how many usually come follows the list until it's chosen, and is never more than the list" {
  tab = in_harbour(2)
  expect tab.value(turnout) == "2"
  for name in ["Cy", "Dot"] { add_to_crew(tab, name, "Float") }
  expect tab.value(turnout) == "4" and previews(tab, 4, 48)
  expect tab.count(css(".set-sail label + label option")) == 4
  tab.type(turnout, "1")
  expect previews(tab, 1, 12)
  tab.type(turnout, "3")
  for name in ["Cy", "Dot"] { take_off(tab, name) }
  expect tab.value(turnout) == "2" and previews(tab, 2, 24)
  tab.click("Set sail")
  expect tab.texts(headline) == ["24 miles to Lantern Rock"]
}

test "the boat doesn't leave without someone who is half entered" {
  tab = open_tab("/")
  add_to_crew(tab, "Ada", "Float")
  tab.type("Name", "Bert")
  expect tab.is_disabled("Set sail")
  expect tab.is_visible("Add Bert to the crew first, or clear the name.")
  tab.type("Name", "")
  expect not tab.is_disabled("Set sail")
}

test "a browser that can't save says so" {
  tab = open_tab("/")
  tab.set_storage_full(true)
  add_to_crew(tab, "Ada", "Float")
  expect tab.has_text(role(:alert), "This browser couldn't save the last change.")
}

// Start again leaves the Logbook's address behind, and a bookmark may be for any screen.
test "a voyage begins at the names, whichever screen the address was for" {
  tab = open_tab("/?screen={each("logbook", "chart", "postcards", "crew")}")
  add_to_crew(tab, "Ada", "Float")
  tab.click(each("Set sail", "Try a sample class"))
  expect tab.texts(css("h1")) == ["Tap your name"]
}
