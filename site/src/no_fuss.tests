// No fuss touches the forms, the thanks, the good news and the postcards, so its tests are
// together.
import test_tabs { css, wait }
import ./fixtures {
  at_teapot_island, at_two_palms_cay, class_of_four, log_met, set_no_fuss, voyage_of,
}
import ./page_steps { SeenCard, answer, open_with, read_postcard, reopen, switch_no_fuss }

with test_tabs

const about_people = ".aboard, .returns, .newcomers, .milestones"

test "No fuss starts off for each new member, and stays on through other changes" {
  tab = open_with(voyage_of(["Ada"]), "/?screen=crew")
  for name in ["Bo", "Cy"] {
    expect not tab.is_checked("No fuss, please")
    tab.type("Name", name)
    tab.click("Walk two widths")
    if name == "Bo" { tab.click("No fuss, please") }
    tab.click("Add to the crew")
  }

  for target in ["Change Bo", "Do the whole class", "Save", "Change Bo", "Take off the list"] {
    tab.click(target)
  }

  tab.reload()
  for target in ["Off the list", "Put back Bo"] { tab.click(target) }
  for name in ["Ada", "Bo", "Cy"] {
    tab.click("Change {name}")
    expect tab.is_checked("No fuss, please") == (name == "Bo")
    tab.click("Cancel")
  }
}

test "Bo and Dot ask for no fuss, and are aboard with no welcome or cheer" {
  before = open_with(at_teapot_island())
  for name in ["Bo", "Dot"] { switch_no_fuss(before, name) }
  april = reopen(before, 56)
  for name in ["Ann", "Bo", "Dot"] { answer(april, name, false) }
  expect april.is_visible("Thank you, Dot! You moved the boat.")
  expect april.texts(css(".news li")) == [] and april.count(css(".dolphin")) == 0

  may = reopen(april, 7)
  for name in ["Ann", "Bo", "Dot", "Eve"] { answer(may, name, false) }
  expect may.texts(css(".news li")) == ["Welcome aboard, Eve!", "It's Ann's 10th session!"]
  may.click("Go ashore")
  expect may.has_text(css(".story"), "and arrived with 3 to spare.")
  may.click("Sail on")
  expect read_postcard(may, "Two Palms Cay", parts: about_people) == SeenCard {
    lines: [
      "Aboard: Ann, Bo, Dot and Eve.",
      "Welcome aboard, Eve!",
      "Three cheers: Ann came to their 10th session.",
    ],
    dolphins: 0,
  }

  expect read_postcard(may, "Lantern Rock", parts: about_people)
    == SeenCard { lines: ["Aboard: Ann, Bo and Dot."], dolphins: 0 }
}

test "turning No fuss off brings it all back" {
  tab = open_with(at_two_palms_cay())
  switch_no_fuss(tab, "Dot")
  expect read_postcard(tab, "Two Palms Cay", parts: about_people) == SeenCard {
    lines: [
      "Aboard: Ann, Bo, Dot and Eve.",
      "Welcome back, Dot!",
      "Welcome aboard, Eve!",
      "Three cheers: Ann came to their 10th session.",
    ],
    dolphins: 1,
  }

  expect read_postcard(tab, "Lantern Rock", parts: about_people) == SeenCard {
    lines: ["Aboard: Ann, Bo and Dot.", "Three cheers: Dot reached a personal target."],
    dolphins: 0,
  }
}

// These are a first session, a return, a 10th session and a new target.
test "with No fuss, the day of any occasion looks like any other day" {
  earlier: List<Int> = each([], [-21], [-9, -8, -7, -6, -5, -4, -3, -2, -1], [-7])
  var voyage = voyage_of(["Dot", "Ada", "Bert", "Cy", "Eve", "Flo", "Gus"])
  for number in [-14, -7] { log_met(edit voyage, number, [1]) }
  for number in earlier { log_met(edit voyage, number, [0]) }
  if earlier == [-7] { voyage.revise_member(0, "Dot", "Swim a length", false) }
  set_no_fuss(edit voyage, 0, true)

  tab = open_with(voyage)
  answer(tab, "Dot", true)
  expect tab.is_visible("Thank you, Dot! You moved the boat.")
  expect tab.texts(css(".news li")) == [] and tab.count(css(".dolphin")) == 0

  wait(6s)  // The thanks has gone by then.
  switch_no_fuss(tab, "Dot")
  tab.click("Today")
  expect tab.count(css(".news li")) == 1
}

test "a cheer goes at once when its member asks for no fuss" {
  tab = open_with(class_of_four())
  answer(tab, "Ada", true)
  expect tab.count(css(".toast")) == 1
  switch_no_fuss(tab, "Ada")
  expect tab.count(css(".toast")) == 0
}
