import test_tabs { css, open_tab }
import ./helpers { day, hold_session, open_with, voyage_of }
import ./voyage { Voyage }

with test_tabs

// Thirty members with surnames, who have all just come to their 10th session.
fn large_class() -> Voyage {
  var voyage = voyage_of(["Wilhelmina Featherstonehaugh"])
  for number in 1..30 { voyage.add_member("Margaret Smith {number}", "Float") }
  for number in -9..=0 { hold_session(edit voyage, number, voyage.crew.ids()) }
  voyage
}

test "every screen fits a phone" {
  tab = open_with(large_class())
  tab.resize(360, 740)
  tab.click("Go ashore")
  expect not tab.overflows_horizontally(css("dialog"))
  tab.click("Sail on")
  for screen in Screen.all {
    tab.click(screen.label)
    expect not tab.overflows_horizontally(css("html"))
  }
}

test "the logbook's buttons aren't cut off on a tablet" {
  tab = open_with(large_class(), "/?screen=logbook")
  tab.resize(1024, 768)
  table = tab.bounding_box(css(".logbook > section"))
  button = tab.bounding_box("Open Mar 1, 2027")
  expect button.x + button.width <= table.x + table.width
}

test "a large class's postcard fits on one sheet of paper" {
  tab = open_with(large_class())
  tab.click("Go ashore")
  tab.resize(740, 1000)
  tab.set_printing(true)

  // Letter paper is the shorter kind, and has 980 pixels between a browser's usual margins.
  card = tab.bounding_box(css(".postcard"))
  expect card.y + card.height <= 980.0
}

test "random taps break nothing, in the harbour or at sea" {
  set_time_limit(120s)
  open_tab("/", browser: "new").run_random_steps(100)
  var voyage = voyage_of(["Ada", "Bert"])
  for number in [-14, -7] { hold_session(edit voyage, number, [0, 1]) }
  open_with(voyage).run_random_steps(200)
}
