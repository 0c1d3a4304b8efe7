import test_tabs { BrowserTab, css, wait }
import ./fixtures { at_teapot_island, at_two_palms_cay, log_met, set_no_fuss, voyage_of }
import ./page_steps { answer, open_with, reopen, switch_no_fuss }

with test_tabs

const about_people = css(".aboard, .returns, .newcomers, .milestones")

// What the class's postcard says about people, and how many dolphins it has.
fn class_card(tab: BrowserTab, island: Str) -> (List<Text>, Int) {
  for target in ["Postcards", "Postcard from {island}"] { tab.click(target) }
  seen = (tab.texts(about_people), tab.count(css(".dolphin")))
  tab.click("Close")
  seen
}

test "No fuss starts off for each new member, and stays on through other changes" {
  tab = open_with(voyage_of(["Ada"]), "/?screen=crew")
  for name in ["Bo", "Cy"] {
    expect not tab.is_checked("No fuss, please")
    tab.type("Name", name)
    tab.click("Walk two widths")
    if name == "Bo" { tab.click("No fuss, please") }
    tab.click("Add to the crew")
  }

  for target in ["Change Bo", "Do the whole class", "Save", "Change Bo", "Take off the list"] {
    tab.click(target)
  }

  tab.reload()
  for target in ["Off the list", "Put back Bo"] { tab.click(target) }
  for name in ["Ada", "Bo", "Cy"] {
    tab.click("Change {name}")
    expect tab.is_checked("No fuss, please") == (name == "Bo")
    tab.click("Cancel")
  }
}

test "Bo and Dot ask for no fuss, and are aboard with no welcome or cheer" {
  before = open_with(at_teapot_island())
  for name in ["Bo", "Dot"] { switch_no_fuss(before, name) }
  april = reopen(before, 56)
  for name in ["Ann", "Bo", "Dot"] { answer(april, name, false) }
  expect april.is_visible("Thank you, Dot! You moved the boat.")
  expect april.texts(css(".news li")) == [] and april.count(css(".dolphin")) == 0

  may = reopen(april, 7)
  for name in ["Ann", "Bo", "Dot", "Eve"] { answer(may, name, false) }
  expect may.texts(css(".news li")) == ["Welcome aboard, Eve!", "It's Ann's 10th session!"]
  may.click("Go ashore")
  expect may.has_text(css(".story"), "and arrived with 3 to spare.")
  may.click("Sail on")
  expect class_card(may, "Two Palms Cay")
    == (
      [
        "Aboard: Ann, Bo, Dot and Eve.",
        "Welcome aboard, Eve!",
        "Three cheers: Ann came to their 10th session.",
      ],
      0,
    )
  expect class_card(may, "Lantern Rock") == (["Aboard: Ann, Bo and Dot."], 0)
}

test "turning No fuss off brings it all back" {
  tab = open_with(at_two_palms_cay())
  switch_no_fuss(tab, "Dot")
  expect class_card(tab, "Two Palms Cay")
    == (
      [
        "Aboard: Ann, Bo, Dot and Eve.",
        "Welcome back, Dot!",
        "Welcome aboard, Eve!",
        "Three cheers: Ann came to their 10th session.",
      ],
      1,
    )
  expect class_card(tab, "Lantern Rock")
    == (["Aboard: Ann, Bo and Dot.", "Three cheers: Dot reached a personal target."], 0)
}

// These are a first session, a return, a 10th session and a new target.
test "with No fuss, the day of any occasion looks like any other day" {
  earlier: List<Int> = each([], [-21], [-9, -8, -7, -6, -5, -4, -3, -2, -1], [-7])
  var voyage = voyage_of(["Dot", "Ada", "Bert", "Cy", "Eve", "Flo", "Gus"])
  for number in [-14, -7] { log_met(edit voyage, number, [1]) }
  for number in earlier { log_met(edit voyage, number, [0]) }
  if earlier == [-7] { voyage.revise_member(0, "Dot", "Swim a length", false) }
  set_no_fuss(edit voyage, 0, true)

  tab = open_with(voyage)
  answer(tab, "Dot", true)
  expect tab.is_visible("Thank you, Dot! You moved the boat.")
  expect tab.texts(css(".news li")) == [] and tab.count(css(".dolphin")) == 0

  wait(6s)
  switch_no_fuss(tab, "Dot")
  tab.click("Today")
  expect tab.count(css(".news li")) == 1
}
