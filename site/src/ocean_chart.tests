import test_tabs { css }
import ./fixtures { day, log_met, voyage_of }
import ./page_steps { open_postcard, open_with }

with test_tabs

test "the chart has the islands that were announced, the boat and the totals" {
  var voyage = voyage_of(["Ada", "Bert"])
  for number in [-14, -7] { log_met(edit voyage, number, [0, 1]) }
  expect voyage.go_ashore(day(-7))
  log_met(edit voyage, -3, [0, 1])
  log_met(edit voyage, 0, [0])

  tab = open_with(voyage)
  tab.click("Chart")
  expect tab.texts(css(".totals dd")) == ["21", "1", "4"]
  expect tab.texts(css(".place-name")) == ["Handrail Harbour", "Lantern Rock", "Teapot Island"]
  expect tab.texts(css(".mile")) == ["Mile 0", "Mile 12", "Mile 30"]
  expect tab.count(css(".uncharted")) == 10 and tab.count(css(".wake")) == 2
  expect tab.attribute(css(".small-boat"), "transform") == "translate(550.0,660.0) scale(0.65 0.65)"
}

test "the twelfth landfall crosses the ocean, and starts a new sheet" {
  var voyage = voyage_of(["Ada"])
  for week in -35..0 {
    log_met(edit voyage, 7 * week, [0])
    _ = voyage.go_ashore(day(7 * week))
  }

  tab = open_with(voyage, "/?screen=chart")
  expect tab.texts(css(".ocean-name")) == ["The Buoyant Ocean", "The Tepid Ocean"]
  expect tab.texts(css(".place-name"))[..3]
    == ["Port Elevenses", "Noodle Atoll", "Handrail Harbour"]
  expect tab.count(css(".small-boat")) == 1 and tab.count(css(".stop")) == 15
  open_postcard(tab, "Port Elevenses")
  expect tab.has_text(css(".story"), "We have crossed the Tepid Ocean! Together we sailed 9 miles")
}
