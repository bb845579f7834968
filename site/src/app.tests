import test_tabs { css, open_tab }

with test_tabs

test "the first screen shows two hamlets" {
  tab = open_tab("/")
  expect tab.count(css(".cottage")) == 11 and tab.count(css(".storefront")) == 2
}
