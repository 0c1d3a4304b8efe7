import json
import test_tabs { css }
import ./fixtures { day, log_met, voyage_of }
import ./page_steps { open_with, take_off }

with test_tabs

test "before the first landfall, the album says where a postcard will come from" {
  tab = open_with(voyage_of(["Ada"]))
  tab.click("Postcards")
  expect tab.is_visible("The first postcard will come from Lantern Rock.")
  tab.back()
  expect tab.is_visible("Tap your name")
}

test "every landfall's postcard is kept, with those who have since left the list" {
  var voyage = voyage_of(["Ada", "Bert"])
  for number in [-35, -28] { log_met(edit voyage, number, [0, 1]) }
  expect voyage.go_ashore(day(-28))
  for number in -6..0 { log_met(edit voyage, number, [1]) }
  expect voyage.go_ashore(day(0))

  tab = open_with(voyage, "/?screen=crew")
  take_off(tab, "Ada")
  tab.click("Postcards")
  expect tab.texts(css(".album time")) == ["February 28, 2027", "February 1, 2027"]
  tab.click("Postcard from Lantern Rock")
  expect tab.texts(css(".aboard")) == ["Aboard: Ada and Bert."]
  tab.click("Close")
  tab.click("Postcard from Teapot Island")
  expect tab.texts(css(".aboard")) == ["Aboard: Bert."]
}

test "an open postcard closes if another tab restores an earlier voyage" {
  var voyage = voyage_of(["Ada"])
  for number in [-14, -7] { log_met(edit voyage, number, [0]) }
  earlier = json.encode(voyage)
  expect voyage.go_ashore(day(-7))
  tab = open_with(voyage, "/?screen=postcards")
  tab.click("Postcard from Lantern Rock")
  tab.store(:unsent, "class-voyage", earlier)
  expect tab.count(css("dialog")) == 0
  expect tab.is_visible("The first postcard will come from Lantern Rock.")
}
