import test_tabs { css, open_tab }

test "the harbour and an ocean's islands are drawn" with test_tabs {
  expect open_tab("/").count(css("[data-landmark]")) == 13
}
