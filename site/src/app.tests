import test_tabs { css, open_tab }

test "the boat is drawn between the harbour and the first island" with test_tabs {
  tab = open_tab("/")
  expect tab.texts(css(".place-name")) == ["Handrail Harbour", "Lantern Rock"]
  expect tab.attribute(css(".under-way"), "style") == "translate: 450px 390px;"
}
