import json
import test_tabs { BrowserTab, css, role }
import ./fixtures {
  at_teapot_island, at_two_palms_cay, day, log_not_met, off_lantern_rock, voyage_of,
}
import ./page_steps {
  SeenCard, answer, answer_on, choose_card, copy_to_other_browser, foot, member_cards, open_day,
  open_member_cards, open_with, reopen, switch_no_fuss, undo, write_moment,
}

with test_tabs

const since_march = "You've been part of the crew since March 1, 2027."
const first_target = "You reached your target: “Get into the water”"
const second_target = "You reached your target: “Walk two widths”"
const steps = "March 8, 2027: “Managed the steps”"

fn card(name: Str, opening: Str, lines: List<Text>, dolphins: Int = 0) -> SeenCard {
  top: List<Text> = ["Dear {name},", opening]
  SeenCard { lines: top + lines + ["With love from the whole crew"], dolphins }
}

fn to_lantern_rock(spare: Int) -> Text {
  "Together we sailed 18 miles from Handrail Harbour, and arrived with {spare} to spare. The keeper leaves the light on, and the kettle too."
}

fn to_teapot_island(spare: Int) -> Text {
  "Together we sailed 21 miles from Lantern Rock, and arrived with {spare} to spare. The springs here come out hot, and already brewed."
}

fn to_two_palms_cay(spare: Int) -> Text {
  "Together we sailed 12 miles from Teapot Island, and arrived with {spare} to spare. Just the right distance apart for a hammock."
}

test "at a landfall, those who came have cards, and only Dot's has her targets and her moment" {
  tab = reopen(open_with(off_lantern_rock()), 14)
  tab.click("Go ashore")
  expect tab.texts(css(".milestones")) == ["Three cheers: Dot reached a personal target."]
  for words in ["into the water", "two widths", "the steps"] {
    expect not tab.screen().contains(words)
  }

  tab.click("Members' cards")
  expect tab.texts(css(".addressees button")) == ["Ann", "Bo", "Dot"]
  expect not tab.screen().contains("the steps")
  expect tab.attribute(css(".addressees"), "inert") is not none
  choose_card(tab, "Dot")
  expect tab.screen().contains("the steps")
  expect tab.texts(css(".postmark")) == ["Landfall 1 Mar 15, 2027"]
  expect tab.texts(css(".picture .title")) == ["Lantern Rock"]
  for target in ["Back to the names", "Back to the postcard", "Sail on"] { tab.click(target) }
  expect member_cards(tab, "Lantern Rock") == [
    card("Ann", to_lantern_rock(2), [since_march]),
    card("Bo", to_lantern_rock(2), [since_march]),
    card("Dot", to_lantern_rock(2), [since_march, first_target, second_target, steps]),
  ]
}

test "cards follow corrections" {
  tab = reopen(open_with(off_lantern_rock()), 14)
  for target in ["Go ashore", "Sail on"] { tab.click(target) }
  open_day(tab, "2027-03-08")
  undo(tab, "Dot")
  expect tab.has_text(role(:alert), "The boat needed those miles")
  tab.click("Not this time")
  tab.click("Done")
  expect member_cards(tab, "Lantern Rock")[2]
    == card("Dot", to_lantern_rock(1), [since_march, second_target, steps])

  answer_on(tab, "2027-03-08", "Dot", true)
  open_day(tab, "2027-03-15")
  write_moment(tab, "Ann", "a".repeat(81))
  tab.type("My proud moment", "b".repeat(80))
  tab.click("Save")
  tab.click("Done")
  cards = member_cards(tab, "Lantern Rock")
  expect cards[0]
    == card("Ann", to_lantern_rock(2), [since_march, "March 15, 2027: “{"b".repeat(80)}”"])
  expect cards[2]
    == card("Dot", to_lantern_rock(2), [since_march, first_target, second_target, steps])

  open_day(tab, "2027-03-15")
  undo(tab, "Ann")
  answer(tab, "Ann", false)
  tab.click("Done")
  expect member_cards(tab, "Lantern Rock")[0] == card("Ann", to_lantern_rock(2), [since_march])
}

test "the card of someone who was away all leg differs only in the name" {
  tab = open_with(at_teapot_island())
  expect member_cards(tab, "Teapot Island")
    == ["Ann", "Bo", "Dot"].map(name => card(name, to_teapot_island(1), [since_march]))
}

test "those who want no fuss keep everything on their own cards" {
  tab = open_with(at_two_palms_cay())
  tenth = "You came to your 10th session."
  wanted: List<SeenCard> = [
    card("Ann", to_two_palms_cay(3), [since_march, tenth]),
    card("Bo", to_two_palms_cay(3), [since_march, tenth]),
    card("Dot", to_two_palms_cay(3), [since_march, "Welcome back!"], dolphins: 1),
    card("Eve", to_two_palms_cay(3), [
      "You've been part of the crew since May 3, 2027.",
      "Welcome aboard!",
    ]),
  ]
  expect member_cards(tab, "Two Palms Cay") == wanted
  earlier = ["Lantern Rock", "Teapot Island"].map(island => member_cards(tab, island))
  expect earlier.all(
    cards => cards.map(it => it.lines[0]) == ["Dear Ann,", "Dear Bo,", "Dear Dot,"]
  )

  switch_no_fuss(tab, "Dot")
  expect all_cards(tab) == earlier + [wanted]
}

fn all_cards(tab: BrowserTab) -> List<List<SeenCard>> {
  ["Lantern Rock", "Teapot Island", "Two Palms Cay"].map(island => member_cards(tab, island))
}

// On May 3, Dot turns No fuss off, and Eve is entered for April 13.
fn with_eve_entered_late() -> BrowserTab {
  tab = reopen(open_with(at_two_palms_cay()), 63)
  switch_no_fuss(tab, "Dot")
  open_day(tab, "2027-04-13")
  answer(tab, "Eve", false)
  write_moment(tab, "Eve", "<b>Floated</b>")
  tab.click("Done")
  tab
}

test "a late entry gives Eve an earlier card, with her words as typed, and makes her next a return" {
  tab = with_eve_entered_late()
  since = "You've been part of the crew since April 13, 2027."
  expect member_cards(tab, "Teapot Island")[3] == card("Eve", to_teapot_island(3), [
    since,
    "Welcome aboard!",
    "April 13, 2027: “<b>Floated</b>”",
  ])
  expect member_cards(tab, "Two Palms Cay")[3]
    == card("Eve", to_two_palms_cay(5), [since, "Welcome back!"], dolphins: 1)
}

test "every card, and No fuss, is the same after a reload or in another browser" {
  set_time_limit(120s)
  tab = with_eve_entered_late()
  wanted = all_cards(tab)
  other = copy_to_other_browser(tab)
  tab.reload()
  for each_tab in [tab, other] {
    expect all_cards(each_tab) == wanted
    for target in ["Crew", "Change Bo"] { each_tab.click(target) }
    expect each_tab.is_checked("No fuss, please")
  }
}

test "a card gives way to the names if another tab takes it away" {
  var voyage = at_teapot_island()
  tab = open_with(voyage)
  open_member_cards(tab, "Teapot Island")
  choose_card(tab, "Dot")
  voyage.set_listed(2, false)
  tab.store(:unsent, "class-voyage", json.encode(voyage))
  expect tab.texts(css(".addressees button")) == ["Ann", "Bo"]
}

// Who the cards on paper are to. A4 is 698 pixels between half-inch margins, and Letter 960.
fn printed_for(tab: BrowserTab) -> List<Text> {
  tab.resize(698, 960)
  tab.set_printing(true)
  found = tab.texts(css(".salutation"))
  expect not tab.is_visible(css("button")) and not tab.is_visible(css("h1, h2"))
  tab.set_printing(false)
  found
}

test "Print all leaves out those who are off the list, though their own cards can be printed" {
  var voyage = at_teapot_island()
  for id in [1, 2] { voyage.set_listed(id, false) }
  tab = open_with(voyage)
  open_member_cards(tab, "Teapot Island")
  tab.click("Print all")
  expect tab.texts(css(".addressees button")) == ["Ann", "Bo"]
  expect not tab.is_visible("Dear Ann,") and printed_for(tab) == ["Dear Ann,"]
  choose_card(tab, "Bo")
  tab.click("Print this card")
  expect printed_for(tab) == ["Dear Bo,"]
}

test "there's nothing for Print all when nobody with a card is on the list" {
  var voyage = at_teapot_island()
  for id in 0..3 { voyage.set_listed(id, false) }
  tab = open_with(voyage)
  open_member_cards(tab, "Teapot Island")
  expect tab.is_disabled("Print all")
}

const long_name = "Wilhelmina Featherstonehaugh 2"

const long_moment =
  "Walked the whole way across the shallow end and back without holding on to Marge"

// Twenty-four have come to every session, and the last of them wrote a moment each time.
fn large_class_ashore(sessions: Int) -> BrowserTab {
  var voyage = voyage_of(["Member 10"])
  for number in 11..33 { voyage.add_member("Member {number}", "Float") }
  voyage.add_member(long_name, "Float")
  for number in -sessions..0 {
    log_not_met(edit voyage, number, voyage.crew.ids())
    voyage.set_moment(day(number), 23, long_moment)
  }

  tab = open_with(voyage)
  tab.resize(1024, 768)
  for target in ["Go ashore", "Members' cards"] { tab.click(target) }
  tab
}

test "twenty-four cards each fit a sheet, and each print has only its own cards" {
  set_time_limit(120s)
  expect long_name.char_count() == 30 and long_moment.char_count() == 80
  tab = large_class_ashore(6)
  tab.click("Print all")
  expect printed_for(tab)
    == List.filled_by(23, at => "Dear Member {at + 10},") + ["Dear {long_name},"]
  tab.set_printing(true)
  sheets = tab.bounding_boxes(css(".postcard"))
  expect sheets.size == 24 and sheets.all(it => it.height <= 960.0 and it.x + it.width <= 698.0)
  tab.set_printing(false)

  choose_card(tab, long_name)
  expect printed_for(tab) == ["Dear {long_name},"]
  tab.set_printing(true)
  expect foot(tab.bounding_box(css(".postcard"))) <= 960.0

  // One line of 14-point type is 25.2 pixels high.
  expect tab.bounding_box(css(".signature")).height >= 25.2
  tab.set_printing(false)

  for target in ["Back to the names", "Back to the postcard", "Print the postcard"] {
    tab.click(target)
  }

  expect printed_for(tab) == ["Dear all,"]
}

test "a long card leaves its buttons in sight on a tablet, fits a phone, and prints every line" {
  set_time_limit(120s)
  tab = large_class_ashore(30)
  expect foot(tab.bounding_box("Print all")) <= foot(tab.bounding_box(css("dialog")))
  choose_card(tab, long_name)
  expect foot(tab.bounding_box("Print this card")) <= foot(tab.bounding_box(css("dialog"))) <= 768.0
  tab.resize(360, 740)
  expect not tab.overflows_horizontally(css("dialog"))

  tab.resize(698, 960)
  tab.set_printing(true)
  expect tab.texts(css(".message > p")).count(line => line.ends_with("“{long_moment}”")) == 30
  lines = tab.bounding_boxes(css(".message > p"))
  for at in 1..lines.size { expect foot(lines[at - 1]) <= lines[at].y }
  expect foot(tab.bounding_box(css(".signature"))) <= foot(tab.bounding_box(css("dialog")))
}
