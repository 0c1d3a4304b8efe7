import test_tabs { BrowserTab, css, role }
import ./fixtures { day, log_met, log_not_met, march_class, voyage_of }
import ./page_steps {
  answer, answer_on, checked_in, headline, open_day, open_with, read_postcard, reopen, undo,
}

with test_tabs

fn cells(tab: BrowserTab) -> List<Text> { tab.texts(css("tbody td")).filter(it => it != "Open") }

test "the logbook lists the sessions, newest first, and one can be corrected" {
  var voyage = voyage_of(["Ada", "Bert"])
  for number in [-7, -28] { log_met(edit voyage, number, [0, 1]) }
  expect voyage.go_ashore(day(-7))
  log_met(edit voyage, -3, [0, 1])
  tab = open_with(voyage)
  tab.click("Logbook")
  tab.click("Open Feb 26, 2027")
  answer(tab, "Ada", false)
  tab.click("Done")
  expect cells(tab) == [
    "Fri, Feb 26, 2027", "Teapot Island", "2", "5",
    "Mon, Feb 22, 2027", "Lantern Rock", "2", "6",
    "Mon, Feb 1, 2027", "Lantern Rock", "2", "6",
  ]
}

test "a missed session is entered on its own day, and Today stays today" {
  tab = open_with(voyage_of(["Ada", "Bert"]), "/?screen=logbook")
  expect tab.is_visible("The first session will be logged here.")
  answer_on(tab, "2027-02-25", "Bert", true)
  expect cells(tab) == ["Thu, Feb 25, 2027", "Lantern Rock", "1", "3"]
  tab.click("Today")
  expect tab.count(checked_in) == 0
  expect tab.texts(headline) == ["9 miles to Lantern Rock"]
}

test "a day that's missing, to come or long past is refused" {
  tab = open_with(voyage_of(["Ada"]), "/?screen=logbook")
  tab.click("Open that day")
  expect tab.texts(role(:alert)) == ["Please choose a day."]
  open_day(tab, "2027-03-02")
  expect tab.texts(role(:alert)) == ["That day hasn't come yet."]
  open_day(tab, "2026-11-30")
  expect tab.texts(role(:alert)) == ["That's more than 90 days ago."]
  open_day(tab, "2026-12-01")
  expect tab.is_visible("Tuesday, December 1, 2026")
}

test "a session that a wrong clock put in the future can be undone" {
  var voyage = voyage_of(["Ada"])
  log_met(edit voyage, 365, [0])
  tab = open_with(voyage, "/?screen=logbook")
  tab.click("Open Feb 29, 2028")
  undo(tab, "Ada")
  tab.click("Done")
  expect tab.is_visible("The first session will be logged here.")
}

test "a landfall that comes while catching up is celebrated there" {
  tab = open_with(voyage_of(["Ada"]), "/?screen=logbook")
  for date in ["2027-02-01", "2027-02-08", "2027-02-15"] {
    open_day(tab, date)
    answer(tab, "Ada", true)
    if date != "2027-02-15" { tab.click("Done") }
  }

  expect tab.texts(css(".postmark time")) == ["Feb 8, 2027"]
  tab.click("Sail on")
  expect tab.is_visible("Monday, February 15, 2027")
}

// A postcard's postmark, its first sentence, and who it names.
fn gist(tab: BrowserTab, island: Str) -> List<Text> {
  card = read_postcard(tab, island, parts: ".postmark time, .story, .aboard, .returns")
  card.lines.map(line => "{line.cut('.').0}")
}

fn progress(tab: BrowserTab) -> List<Text> {
  tab.click("Today")
  tab.texts(css(".progress h2, .progress mark"))
}

test "a forgotten session goes on the postcard of its time, and its miles carry on" {
  var tab = reopen(open_with(march_class()), 28)
  tab.click("Go ashore")
  expect tab.has_text(css(".announcement"), "so it's 15 miles on.")
  tab.click("Sail on")
  answer_on(tab, "2027-03-22", "Dot", false)
  expect gist(tab, "Lantern Rock") == [
    "Mar 29, 2027",
    "Together we sailed 18 miles from Handrail Harbour, and arrived with 2 to spare",
    "Aboard: Ann, Bo and Dot",
    "Welcome back, Dot!",
  ]
  expect progress(tab) == ["13 miles to Teapot Island", "2 carried over"]

  for _ in 0..4 {
    tab = reopen(tab, 7)
    for name in ["Ann", "Bo"] { answer(tab, name, false) }
  }

  tab.click("Go ashore")
  expect tab.has_text(css(".announcement"), "so it's 12 miles on.")
  tab.click("Sail on")
  expect gist(tab, "Teapot Island") == [
    "Apr 26, 2027",
    "Together we sailed 15 miles from Lantern Rock, and arrived with 3 to spare",
    "Aboard: Ann and Bo",
  ]

  answer_on(tab, "2027-04-13", "Dot", false)
  answer_on(tab, "2027-02-22", "Bo", false)
  expect cells(tab)[8..10] == ["Tue, Apr 13, 2027", "Teapot Island"]
  tab.click("Next page")
  expect cells(tab) == ["Mon, Feb 22, 2027", "Lantern Rock", "1", "2"]
  expect gist(tab, "Lantern Rock")[1].ends_with("arrived with 4 to spare")
  expect gist(tab, "Teapot Island") == [
    "Apr 26, 2027",
    "Together we sailed 15 miles from Lantern Rock, and arrived with 7 to spare",
    "Aboard: Ann, Bo and Dot",
    "Welcome back, Dot!",
  ]
  expect progress(tab) == ["5 miles to Two Palms Cay", "7 carried over"]
}

test "a forgotten session after the postmark is on the next leg, however late the landfall was" {
  tab = reopen(open_with(march_class()), 34)
  tab.click("Go ashore")
  tab.click("Sail on")
  printed = gist(tab, "Lantern Rock")
  answer_on(tab, "2027-03-31", "Dot", false)
  expect cells(tab)[..2] == ["Wed, Mar 31, 2027", "Teapot Island"]
  expect gist(tab, "Lantern Rock") == printed
}

fn undo_session(tab: BrowserTab, date: Str) {
  open_day(tab, date)
  for name in ["Ann", "Bo"] { undo(tab, name) }
  tab.click("Done")
}

test "a postmark goes back as its sessions are undone, and with none it's the day of the landfall" {
  var voyage = voyage_of(["Ann", "Bo"], target: "Get into the water")
  for number in [0, 7] { log_met(edit voyage, number, [0, 1]) }
  expect voyage.go_ashore(day(10))
  for number in [14, 21] { log_met(edit voyage, number, [0, 1]) }
  tab = reopen(open_with(voyage), 21)
  story = "Together we sailed 12 miles from Handrail Harbour"
  expect gist(tab, "Lantern Rock") == ["Mar 8, 2027", story, "Aboard: Ann and Bo"]
  undo_session(tab, "2027-03-08")
  expect gist(tab, "Lantern Rock") == ["Mar 1, 2027", story, "Aboard: Ann and Bo"]
  undo_session(tab, "2027-03-01")
  expect gist(tab, "Lantern Rock") == ["Mar 11, 2027", story]
  expect progress(tab) == ["18 miles to Teapot Island"]
}

test "forgotten check-ins can take the boat past the next island, with no Go ashore" {
  var voyage =
    voyage_of(["Ann", "Bo", "Cy", "Dot", "Eve"], target: "Get into the water", usually_come: 1)
  for number in [0, 7, 14] { log_not_met(edit voyage, number, [0]) }
  tab = reopen(open_with(voyage), 14)
  for target in ["Go ashore", "Sail on"] { tab.click(target) }
  for name in ["Bo", "Cy", "Dot", "Eve"] { answer_on(tab, "2027-03-08", name, false) }
  tab.click("Today")
  expect tab.texts(css(".progress h2, .progress p")) == [
    "0 miles to Teapot Island",
    "Nearly there! We've sailed 8 of 6 miles, with 8 carried over from the last leg.",
  ]
  expect not tab.is_visible("Go ashore")
}
