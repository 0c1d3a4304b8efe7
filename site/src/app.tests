import test_tabs { BrowserTab, css, open_tab }
import ./fixtures { log_met, voyage_of }
import ./page_steps { answer, headline, open_with }
import ./voyage { Voyage }

with test_tabs

// Thirty members with surnames, who have all just come to their 10th session.
fn large_class() -> Voyage {
  var voyage = voyage_of(["Wilhelmina Featherstonehaugh"])
  for number in 1..30 { voyage.add_member("Margaret Smith {number}", "Float") }
  for number in -9..=0 { log_met(edit voyage, number, voyage.crew.ids()) }
  voyage
}

test "every screen fits a phone" {
  tab = open_with(large_class())
  tab.resize(360, 740)
  tab.click("Go ashore")
  expect not tab.overflows_horizontally(css("dialog"))
  tab.click("Sail on")
  for screen in Screen.all {
    tab.click(screen.label)
    expect not tab.overflows_horizontally(css("html"))
  }
}

test "the logbook's buttons aren't cut off on a tablet" {
  tab = open_with(large_class(), "/?screen=logbook")
  tab.resize(1024, 768)
  table = tab.bounding_box(css(".logbook > section"))
  button = tab.bounding_box("Open Mar 1, 2027")
  expect button.x + button.width <= table.x + table.width
}

// A line of a name is 23 pixels high, so a name with a split word has more lines than words.
fn expect_whole_words(tab: BrowserTab, list: Str) {
  names = tab.texts(css("{list} span"))
  boxes = tab.bounding_boxes(css("{list} span"))
  buttons = tab.bounding_boxes(css("{list} button"))
  expect names.size == 24 and boxes.size == 24
  for at, name in names {
    expect boxes[at].height <= 23.0 * F64(name.words().list().size)
    expect boxes[at].x + boxes[at].width <= buttons[at].x + buttons[at].width
  }

  // That isn't at the cost of a single long column.
  expect buttons[0].y == buttons[1].y
}

test "on a tablet held either way, a name's button keeps a word of 12 letters whole" {
  set_time_limit(180s)
  var voyage =
    voyage_of(["Bartholomew Papadopoulos", "Mohammadpour", "Commonwealth", "WOLSTENHOLME"])
  for number in 10..30 { voyage.add_member("Member {number}", "Float") }
  log_met(edit voyage, 0, voyage.crew.ids())
  tab = open_with(voyage)
  (short, long) = each((768, 1024), (600, 960), (800, 1280), (820, 1180))
  if each(true, false) { tab.resize(long, short) } else { tab.resize(short, long) }

  expect_whole_words(tab, ".deck .names")
  for target in ["Logbook", "Open Mar 1, 2027"] { tab.click(target) }
  expect_whole_words(tab, ".session .names")
  if short == 768 {
    (frame, done) = (tab.bounding_box(css("dialog")), tab.bounding_box("Done"))
    expect done.y + done.height <= frame.y + frame.height
  }

  for target in ["Done", "Today", "Go ashore", "Members' cards"] { tab.click(target) }
  expect_whole_words(tab, ".addressees")
}

test "a large class's postcard fits on one sheet of paper" {
  tab = open_with(large_class())
  tab.click("Go ashore")
  tab.resize(740, 1000)
  tab.set_printing(true)

  // Letter paper is the shorter kind, and has 980 pixels between a browser's usual margins.
  card = tab.bounding_box(css(".postcard"))
  expect card.y + card.height <= 980.0
}

test "random taps break nothing, in the harbour or at sea" {
  set_time_limit(120s)
  open_tab("/", browser: "new").run_random_steps(100)
  var voyage = voyage_of(["Ada", "Bert"])
  for number in [-14, -7] { log_met(edit voyage, number, [0, 1]) }
  open_with(voyage).run_random_steps(200)
}

test "README.md's example runs as shown" {
  tab = open_tab("/")
  for name in ["Ann", "Bo", "Dot"] {
    tab.type("Name", name)
    for button in ["Get into the water", "Add to the crew"] { tab.click(button) }
  }

  tab.type("The class meets", "1")
  tab.type("How many usually come?", "1")
  tab.click("Set sail")
  expect tab.texts(headline) == ["6 miles to Lantern Rock"]
  answer(tab, "Ann", true)
  expect tab.texts(headline) == ["3 miles to Lantern Rock"]
  answer(tab, "Bo", false)
  expect tab.texts(headline) == ["1 mile to Lantern Rock"]
  answer(tab, "Dot", true)
  expect tab.texts(headline) == ["Land ho! It's Lantern Rock"]
  expect tab.has_text(css(".land-ho"), " 2 miles will carry into the next leg.")
  tab.click("Go ashore")
  expect tab.texts(css(".postmark time, .message > p, .announcement")) == [
    "Mar 1, 2027",
    "Dear all,",
    "Together we sailed 6 miles from Handrail Harbour, and arrived with 2 to spare. The keeper leaves the light on, and the kettle too.",
    "Aboard: Ann, Bo and Dot.",
    "With love from the whole crew",
    "Next, Teapot Island. We've been sailing 8 miles a week, so it's 24 miles on. We start with 2 carried over.",
  ]
  tab.click("Sail on")
  expect tab.texts(headline) == ["22 miles to Teapot Island"]
}
