import test_tabs { css, wait }
import ./fixtures { class_of_four }
import ./page_steps { answer, checked_in, headline, open_with }

with test_tabs

test "a page that's left open starts a new session the next day" {
  tab = open_with(class_of_four())
  answer(tab, "Ada", true)
  tab.click("Bert")
  wait(16h)
  expect tab.is_visible("Tuesday, March 2, 2027") and tab.count(css("dialog")) == 0
  expect tab.texts(checked_in) == []
  answer(tab, "Ada", true)
  expect tab.texts(headline) == ["18 miles to Lantern Rock"]
}

test "a tablet that wakes on another day knows it at once" {
  tab = open_with(class_of_four())

  // This puts midnight between two of the page's regular looks at the clock.
  wait(5s)
  tab.reload()
  wait(15h - 4s)
  expect tab.is_visible("Monday, March 1, 2027")
  tab.hide()
  tab.show()
  expect tab.is_visible("Tuesday, March 2, 2027")
}
