import test_tabs { BrowserTab, css, open_tab, wait }
import ./fixtures { class_of_four, day, log_met, log_not_met, voyage_of }
import ./page_steps { answer, checked_in, foot, headline, open_with, reopen }
import ./voyage { Voyage }

with test_tabs

test "a modest target and an ambitious one move the boat equally, and coming moves it too" {
  var voyage = class_of_four()
  voyage.revise_member(0, "Dot", "Get into the water", false)
  voyage.revise_member(1, "Ada", "Swim forty lengths", false)
  tab = open_with(voyage)
  expect tab.texts(css(".names button")) == ["Ada", "Bert", "Cy", "Dot"]
  expect tab.texts(headline) == ["24 miles to Lantern Rock"]
  answer(tab, "Dot", true)
  expect tab.texts(headline) == ["21 miles to Lantern Rock"]
  answer(tab, "Ada", true)
  expect tab.texts(headline) == ["18 miles to Lantern Rock"]
  answer(tab, "Cy", false)
  expect tab.is_visible("Welcome aboard, Cy! You moved the boat.")
  tab.reload()
  expect tab.texts(css(".progress p"))
    == ["About 2 weeks away, at our pace. We've sailed 8 of 24 miles."]
  expect tab.texts(checked_in) == ["Ada", "Cy", "Dot"] and tab.count(css(".sailor")) == 3
  expect tab.texts(css(".news li")) == ["Welcome aboard, Ada, Cy and Dot!"]
}

test "the boat and its wake are drawn where the miles put them" {
  var voyage = class_of_four()
  log_met(edit voyage, -7, [0, 1, 2])
  tab = open_with(voyage)
  answer(tab, "Ada", true)
  expect tab.attribute(css(".under-way"), "style") == "translate: 450px 390px;"
  wake = tab.attribute(css(".wake"), "points") else ""
  expect wake.starts_with("250.0,510.0 ") and wake.ends_with(" 450.0,390.0")
}

test "someone who comes back is welcomed, with dolphins and the usual miles" {
  var voyage = class_of_four()
  log_met(edit voyage, -21, [0, 1])
  for number in [-14, -7] { log_met(edit voyage, number, [1]) }
  tab = open_with(voyage)
  answer(tab, "Ada", true)
  expect tab.is_visible("Thank you, Ada! You moved the boat.")
  expect tab.count(css(".dolphin")) == 0
  answer(tab, "Dot", false)
  expect tab.is_visible("Welcome back, Dot! It's lovely to see you. You moved the boat.")
  expect tab.texts(css(".news li")) == ["Welcome back, Dot! It's lovely to see you."]
  expect tab.count(css(".dolphin")) == 2
}

test "a later leg shows its own pace and head start, and the day's milestones" {
  // The islands are at miles 12, 30 and 84. The last was placed at 18 a week, with 6 to spare.
  var voyage = voyage_of(["Ada", "Bert"])
  for number in [-28, -21] { log_met(edit voyage, number, [0, 1]) }
  expect voyage.go_ashore(day(-21))
  for number in -20..=-17 { log_met(edit voyage, number, [0, 1]) }
  expect voyage.go_ashore(day(-17))
  for number in -3..0 { log_met(edit voyage, number, [0]) }

  tab = open_with(voyage)
  answer(tab, "Ada", true)
  expect tab.texts(headline) == ["36 miles to Two Palms Cay"]
  expect tab.texts(css(".progress p")) == [
    "About 2 weeks away, at our pace. We've sailed 18 of 54 miles, with 6 carried over from the last leg.",
  ]
  expect (tab.attribute(css(".head-start"), "points") else "").ends_with(" 294.4,512.3")
  expect tab.texts(css(".news li")) == ["It's Ada's 10th session!"]
}

fn twenty_four(usually_come: Size = 24) -> Voyage {
  var voyage = Voyage()
  voyage.add_member("Wilhelmina Featherstonehaugh 2", "Float")
  for number in 10..33 { voyage.add_member("Member {number}", "Float") }
  voyage.set_sail(1, day(0), usually_come: usually_come)
  voyage
}

fn thanks_covers(tab: BrowserTab, selector: Str) -> Bool {
  thanks = tab.bounding_box(css(".toast"))
  tab.bounding_boxes(css(selector)).any(it => it.overlaps(thanks))
}

test "only the latest thanks shows, and the good news is in sight beside twenty-four names" {
  tab = open_with(twenty_four())
  tab.resize(1024, 768)
  for number in 10..13 { answer(tab, "Member {number}", false) }
  expect tab.texts(css(".toast span")) == ["Welcome aboard, Member 12! You moved the boat."]
  expect not thanks_covers(tab, ".chart, nav a, .names button, .news li")
  expect tab.texts(css(".news li")) == ["Welcome aboard, Member 10, Member 11 and Member 12!"]
  expect tab.bounding_box(css("h1")).y > 0.0 and foot(tab.bounding_box(css(".news li"))) <= 768.0
}

test "on any screen, the longest thanks covers neither the chart nor the links" {
  set_time_limit(120s)
  (width, height) = each((1024, 768), (1280, 620), (820, 1180), (768, 1024), (360, 740))
  var voyage = twenty_four(usually_come: 2)
  log_met(edit voyage, -21, [0])
  for number in [-14, -7] { log_met(edit voyage, number, [1]) }
  tab = open_with(voyage)
  tab.resize(width, height)
  answer(tab, "Wilhelmina Featherstonehaugh 2", true)
  for distance in [-100000.0, 100000.0] {
    tab.scroll_by(css("h1"), 0.0, distance)
    expect tab.has_text(css(".toast"), "It's lovely to see you. You moved the boat. Land ho!")
    expect not thanks_covers(tab, ".chart, nav a")
    if width == 1024 {
      expect not thanks_covers(tab, ".land-ho, .news li, .names button")
    }
  }
}

test "a lot of good news begins in sight, leaves the boat in sight, and can all be read" {
  var voyage = twenty_four()
  for number in -9..=0 { log_met(edit voyage, number, voyage.crew.ids()) }
  tab = open_with(voyage)
  tab.resize(1024, 768)
  expect tab.count(css(".news li")) == 24 and foot(tab.bounding_boxes(css(".news li"))[0]) <= 768.0
  tab.scroll_by(css("h1"), 0.0, 100000.0)
  tab.scroll_by(css(".news"), 0.0, 100000.0)
  expect tab.bounding_box(css("h1")).y < 0.0 and tab.bounding_box(css(".chart")).y > 0.0
  expect foot(tab.bounding_boxes(css(".news li"))[23]) <= 768.0
}

// The links are always in sight, and a wheel over them scrolls the page.
fn scroll_page(tab: BrowserTab, distance: F64) { tab.scroll_by(css("nav"), 0.0, distance) }

// The top and the foot of the part of the window that the bars don't cover.
fn clear_part(tab: BrowserTab, height: Int) -> (F64, F64) {
  (header, links) = (tab.bounding_box(css("header")), tab.bounding_box(css("nav")))
  (max(foot(header), 0.0), if links.y > foot(header) { links.y } else { F64(height) })
}

// Whether scrolling the page, a little at a time, ever shows the whole of the target.
fn can_be_seen(tab: BrowserTab, target: Str, height: Int) -> Bool {
  scroll_page(tab, -100000.0)
  for _ in 0..20 {
    (top, bottom) = clear_part(tab, height)
    box = tab.bounding_box(target)
    if top <= box.y and foot(box) <= bottom { return true }
    scroll_page(tab, 100.0)
  }

  false
}

test "on a laptop, a welcome back can be read beside twenty-four names" {
  set_time_limit(120s)
  var voyage = twenty_four()
  voyage.revise_member(1, "Dot", "Float", false)
  log_not_met(edit voyage, 0, voyage.crew.ids())
  for number in [14, 21] { log_not_met(edit voyage, number, [0]) }
  tab = reopen(open_with(voyage), 28)
  answer(tab, "Dot", false)
  expect tab.texts(css(".news li")) == ["Welcome back, Dot! It's lovely to see you."]
  for (width, height) in [(1366, 650), (1536, 730), (1280, 600), (1024, 768)] {
    tab.resize(width, height)
    expect can_be_seen(tab, css(".news li"), height)
  }
}

test "on a phone held sideways, the sample's good news and Go ashore can be reached" {
  set_time_limit(120s)
  (width, height) = each((915, 412), (960, 464))
  tab = open_tab("/")
  tab.resize(width, height)
  tab.click("Try a sample class")
  for name in ["Dot", "Arthur", "Beryl", "Clive"] { answer(tab, name, true) }
  wait(6s)  // The thanks has gone by then.
  for line in tab.texts(css(".news li")) {
    expect can_be_seen(tab, css(".news li", text: line), height)
  }

  expect can_be_seen(tab, "Go ashore", height)
  tab.click("Go ashore")
  expect tab.is_visible("Landfall at Second Wind!")
}

// Twenty-three are at their 10th session, so there's a lot of news. The last is a newcomer.
fn day_of_much_news(has_arrived: Bool) -> Voyage {
  var voyage = Voyage()
  for number in 10..34 {
    voyage.add_member("Wilhelmina Featherstonehaugh{number}", "Float")
  }

  voyage.set_sail(if has_arrived { 1 } else { 7 }, day(0))
  for number in -9..0 { log_met(edit voyage, number, voyage.crew.ids()[1..]) }
  log_met(edit voyage, 0, voyage.crew.ids())
  voyage
}

fn day_of_little_news(has_arrived: Bool) -> Voyage {
  var voyage = voyage_of(["Ada"])
  if has_arrived { log_not_met(edit voyage, -7, [0]) }
  if has_arrived { log_not_met(edit voyage, -14, [0]) }
  log_met(edit voyage, 0, [0])
  voyage
}

// What starts below the top bar, and ends above the foot of the window, has passed through sight.
test "in any window, scrolling brings Go ashore and every line of the news into sight" {
  set_time_limit(300s)
  has_arrived = each(true, false)
  tab = open_with(
    if each(true, false) { day_of_much_news(has_arrived) } else { day_of_little_news(has_arrived) }
  )
  wanted = css(".land-ho button, .news, .news li")
  expect tab.is_visible("Go ashore") == has_arrived and tab.count(css(".news li")) > 0
  var too_small = List<(Int, Int)>()
  for width in [360, 800, 896, 1280, 1920] {
    for height in [360, 480, 576, 680, 1080] {
      tab.resize(width, height)
      for distance in [-100000.0, 100000.0] {
        tab.scroll_by(css(".news"), 0.0, distance)
        scroll_page(tab, distance)
        (top, bottom) = clear_part(tab, height)
        is_past_edge = tab.bounding_boxes(wanted)
          .any(box => if distance < 0.0 { box.y < top } else { foot(box) > bottom })
        if is_past_edge { too_small.push((width, height)) }
      }
    }
  }

  expect too_small == []
}

fn outlook(tab: BrowserTab) -> List<Text> {
  tab.texts(css(".progress h2, .progress p")).map(it => "{it.cut('.').0}")
}

fn away(miles: Int, weeks: Int) -> List<Text> {
  ["{miles} miles to Lantern Rock", "About {weeks} weeks away, at our pace"]
}

test "after four weeks, our pace is that of the sessions before today" {
  var voyage =
    voyage_of(["Ann", "Bo", "Cy", "Dot", "Eve", "Flo", "Gus", "Hal", "Ivy", "Jo", "Kit", "Len"])
  for number in [0, 7, 14] { log_not_met(edit voyage, number, [0, 1]) }
  var tab = reopen(open_with(voyage), 21)
  for name in ["Ann", "Bo"] { answer(tab, name, false) }
  expect outlook(tab) == away(56, 2)

  tab = reopen(tab, 7)
  expect outlook(tab) == away(56, 14)
  for name in ["Ann", "Bo"] { answer(tab, name, false) }
  expect outlook(tab) == away(52, 13)

  tab = reopen(tab, 7)
  for name in ["Ann", "Bo"] { answer(tab, name, false) }
  expect outlook(tab) == away(48, 12)
  tab.click("Chart")
  expect tab.texts(css(".mile")) == ["Mile 0", "Mile 72"]
}
