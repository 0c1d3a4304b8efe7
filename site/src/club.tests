import test_tabs { BrowserTab, css, role }
import ./helpers { answer, open_with, voyage_of }

with test_tabs

const window_height = 1024

// An upright tablet whose browser is full. The class is too large for its names to fit the window.
fn full_tablet() -> BrowserTab {
  var large = voyage_of(["Ada", "Zoe"])
  for number in 1..=30 { large.add_member("Margaret {number}", "Float") }
  tab = open_with(large)
  tab.resize(768, window_height)
  tab.set_storage_full(true)
  tab
}

// The warnings about saving that can be read without scrolling.
fn warnings_in_sight(tab: BrowserTab) -> List<Text> {
  var found = List<Text>()
  boxes = tab.bounding_boxes(role(:alert))
  for at, text in tab.texts(role(:alert)) {
    is_in_window = 0.0 <= boxes[at].y and boxes[at].y + boxes[at].height <= F64(window_height)
    if is_in_window and text.contains("save") { found.push(text) }
  }

  found
}

test "someone at the foot of a long list sees that their answer wasn't saved" {
  tab = full_tablet()
  answer(tab, "Zoe", true)
  expect warnings_in_sight(tab).size == 1
}
