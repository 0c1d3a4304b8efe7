import json
import test_tabs { BrowserTab, css }
import ./fixtures { day, log_met, log_not_met, voyage_of }
import ./page_steps { answer, checked_in, foot, headline, open_postcard, open_with }
import ./voyage { Voyage }

with test_tabs

// The island is at mile 24, and the boat is at mile 21. Zoe has come to every session, Ada came to
// the first, Bert to two, and Mo to none.
fn nearly_there() -> Voyage {
  var voyage = voyage_of(["Zoe", "Mo", "Ada", "Bert"])
  log_met(edit voyage, -21, [0, 2])
  log_met(edit voyage, -14, [0])
  log_met(edit voyage, -7, [0, 3])
  log_met(edit voyage, -3, [0, 3])
  voyage
}

test "the class goes ashore, gets its postcard, and sails on with the extra miles" {
  tab = open_with(nearly_there())
  expect not tab.is_visible("Go ashore")
  answer(tab, "Zoe", true)
  expect tab.texts(headline) == ["Land ho! It's Lantern Rock"]
  expect tab.is_visible("Thank you, Zoe! You moved the boat. Land ho!")
  answer(tab, "Ada", false)
  expect tab.has_text(css(".land-ho"), " 2 miles will carry into the next leg.")
  tab.click("Go ashore")
  expect tab.texts(css(".message > p")) == [
    "Dear all,",
    "Together we sailed 24 miles from Handrail Harbour, and arrived with 2 to spare. The keeper leaves the light on, and the kettle too.",
    "Aboard: Ada, Bert and Zoe.",
    "Welcome back, Ada!",
    "With love from the whole crew",
  ]
  expect tab.texts(css(".postmark time")) == ["Mar 1, 2027"]
  expect tab.has_text(css(".postmark"), "Landfall 1")
  expect tab.texts(css(".picture .title")) == ["Lantern Rock"]
  expect tab.count(css(".picture [data-landmark=lighthouse]")) == 1

  // That's 26 miles in four weeks.
  expect tab.texts(css(".announcement")) == [
    "Next, Teapot Island. We've been sailing 7 miles a week, so it's 21 miles on. We start with 2 carried over.",
  ]
  tab.click("Sail on")
  expect tab.texts(headline) == ["19 miles to Teapot Island"]
  expect tab.has_text(css(".progress p"), "We've sailed 2 of 21 miles, with 2 carried over from")
  expect tab.texts(css(".place-name")) == ["Lantern Rock", "Teapot Island"]
}

test "undoing the tap that reached the island leaves the boat at sea" {
  tab = open_with(nearly_there())
  answer(tab, "Zoe", true)
  answer(tab, "Zoe", false)
  expect tab.texts(headline) == ["1 mile to Lantern Rock"] and not tab.is_visible("Go ashore")
}

test "after going ashore, the miles that reached the island can't be taken back" {
  tab = open_with(nearly_there())
  answer(tab, "Zoe", true)
  tab.click("Go ashore")
  tab.click("Sail on")
  answer(tab, "Zoe", false)
  expect tab.has_text(css("dialog"), "The boat needed those miles to reach Lantern Rock")
  tab.click("Undo this check-in")
  tab.click("Cancel")
  expect tab.texts(checked_in) == ["Zoe"]
}

test "if nobody goes ashore, the next session's first answer does it" {
  var voyage = nearly_there()
  log_met(edit voyage, -1, [0])
  tab = open_with(voyage)
  answer(tab, "Mo", true)
  expect tab.texts(css(".aboard")) == ["Aboard: Ada, Bert and Zoe."]
  expect tab.texts(css(".postmark time")) == ["Feb 28, 2027"]
  tab.click("Sail on")
  expect tab.texts(headline) == ["21 miles to Teapot Island"]
}

test "a later postcard has its newcomers and milestones, and nobody's target" {
  var voyage = nearly_there()
  log_met(edit voyage, -2, [0])
  expect voyage.go_ashore(day(-2))
  voyage.revise_member(3, "Bert", "Swim forty lengths", false)
  for number in 1..=5 { log_met(edit voyage, number, [0, 1, 3]) }
  tab = open_with(voyage)
  tab.click("Go ashore")
  expect tab.texts(css(".aboard, .returns, .newcomers, .milestones")) == [
    "Aboard: Bert, Mo and Zoe.",
    "Welcome aboard, Mo!",
    "Three cheers: Bert reached a personal target. Zoe came to their 10th session.",
  ]
  expect not tab.has_text(css(".postcard"), "forty") and not tab.has_text(css(".postcard"), "Ada")
}

test "the celebration ends if another tab restores an earlier voyage" {
  tab = open_with(nearly_there())
  answer(tab, "Zoe", true)
  tab.click("Go ashore")
  tab.store(:unsent, "class-voyage", json.encode(nearly_there()))
  expect tab.count(css("dialog")) == 0 and tab.texts(headline) == ["3 miles to Lantern Rock"]
}

test "only the postcard is printed" {
  tab = open_with(nearly_there())
  answer(tab, "Zoe", true)
  tab.click("Go ashore")
  tab.click("Print the postcard")
  expect tab.is_visible("Sail on") and tab.is_visible("Tap your name")
  tab.set_printing(true)
  expect tab.is_visible(css(".picture")) and tab.is_visible("Dear all,")
  expect not tab.is_visible("Sail on") and not tab.is_visible("Tap your name")
}

// Names of 30 letters, which differ in their last two.
fn long_names(count: Size, stem: Str) -> List<Text> {
  List.filled_by(count, at => "{stem}{Char(u8(97 + at / 26))}{Char(u8(97 + at % 26))}")
}

// Everyone says no and then yes twice, so they're all both aboard and cheered.
fn all_cheered(names: [Text]) -> Voyage {
  var voyage = voyage_of(names.map(name => name[..]))
  log_not_met(edit voyage, -14, voyage.crew.ids())
  for number in [-7, 0] { log_met(edit voyage, number, voyage.crew.ids()) }
  voyage
}

fn ashore(voyage: Voyage) -> BrowserTab {
  tab = open_with(voyage)
  tab.resize(1024, 768)
  tab.click("Go ashore")
  tab
}

fn is_in_sight(tab: BrowserTab, target: Str) -> Bool {
  (frame, box) = (tab.bounding_box(css("dialog")), tab.bounding_box(target))
  0.0 <= frame.y <= box.y and foot(box) <= foot(frame) <= 768.0
}

// Between half-inch margins, A4 is the narrower at 698 pixels, and Letter the shorter at 960.
fn fits_one_sheet(tab: BrowserTab) -> Bool {
  tab.resize(698, 960)
  tab.set_printing(true)
  tab.bounding_boxes(css(".postcard, .message, .message > p"))
    .all(box => foot(box) <= 960.0 and box.x + box.width <= 698.0)
}

test "forty long names, each named twice, print on one sheet" {
  names = long_names(40, "Wilhelmina Featherstonehaugh")
  tab = ashore(all_cheered(names))
  for line in tab.texts(css(".aboard, .milestones")) {
    expect names.all(name => line.contains(name))
  }

  expect fits_one_sheet(tab)
}

test "forty long names leave the picture and the buttons in sight" {
  tab = ashore(all_cheered(long_names(40, "Wilhelmina Featherstonehaugh")))
  for target in [css(".picture"), "Print the postcard", "Sail on"] {
    expect is_in_sight(tab, target)
  }
}

// All but one are welcomed back, which is in bold.
fn all_returned(names: [Text]) -> Voyage {
  var voyage = voyage_of(names.map(name => name[..]))
  for number in [-28, -7, 0] { log_not_met(edit voyage, number, voyage.crew.ids()) }
  for number in [-21, -14] { log_not_met(edit voyage, number, [0]) }
  voyage
}

// Everyone comes to nine sessions in three weeks, so they're nearing their 10th. To be cheered as
// well, they meet their targets at the second.
fn all_nearing(names: [Text], are_cheered: Bool = false) -> Voyage {
  var voyage = Voyage()
  for name in names { voyage.add_member(name, "Keep moving") }
  voyage.set_sail(3, day(-21))
  for at, number in [-21, -19, -17, -14, -12, -10, -7, -5, -3] {
    for id in voyage.crew.ids() {
      voyage.check_in(day(number), id, are_cheered and at == 1, day(number))
    }
  }

  voyage
}

test "any class of up to forty, named twice in any way, prints with its picture on one sheet" {
  set_time_limit(240s)
  stem = each("Wilhelmina Featherstonehaugh", "ROSAMUNDMONTGOMERYWOODHAMSON")
  names = long_names(each(8, 16, 24, 40), stem)
  tab = ashore(match each("cheered", "returned", "nearing") {
    "cheered" => all_cheered(names)
    "returned" => all_returned(names)
    else => all_nearing(names)
  })

  expect fits_one_sheet(tab)
  picture = tab.bounding_box(css(".picture"))
  expect picture.height >= 100.0 and foot(picture) <= tab.bounding_box(css(".salutation")).y
}

test "however long the message, the picture and the buttons are in sight, and it can all be read" {
  set_time_limit(240s)
  tab = ashore(all_cheered(long_names(each(1, 8, 150), "Wilhelmina Featherstonehaugh")))
  close = each("Sail on", "Close")
  if close == "Close" {
    tab.click("Sail on")
    open_postcard(tab, "Lantern Rock")
  }

  for line in [".salutation", ".signature"] {
    for target in [css("dialog .picture"), "Print the postcard", close, css(line)] {
      expect is_in_sight(tab, target)
    }

    tab.scroll_by(css(line), 0.0, 100000.0)
  }

  // On paper nothing can be scrolled, so the dialog has to hold the whole message.
  tab.set_printing(true)
  expect foot(tab.bounding_box(css(".milestones"))) <= tab.bounding_box(css(".signature")).y
  expect foot(tab.bounding_box(css(".signature"))) <= foot(tab.bounding_box(css("dialog")))
}

test "up to twenty-four long names, each aboard, cheered and on the horizon, print on one sheet" {
  set_time_limit(240s)
  stem = each("Wilhelmina Featherstonehaugh", "ROSAMUND MONTGOMERY WOODHAMS")
  names = long_names(each(8, 16, 24), stem)
  tab = ashore(all_nearing(names, are_cheered: true))
  lines = tab.texts(css(".aboard, .milestones, .horizon"))
  expect lines.size == 3 and lines.all(line => names.all(name => line.contains(name)))
  for target in [css(".picture"), "Print the postcard", "Sail on"] {
    expect is_in_sight(tab, target)
  }

  expect fits_one_sheet(tab)
  expect foot(tab.bounding_box(css(".horizon"))) <= tab.bounding_box(css(".signature")).y

  // One line of 10-point type, at the closest spacing, is 15.33 pixels high.
  expect tab.bounding_box(css(".signature")).height >= 15.33
}
