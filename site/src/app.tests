import test_tabs { css, open_tab, wait }

with test_tabs

test "the first screen shows two hamlets" {
  tab = open_tab("/")
  expect tab.count(css(".cottage")) == 11 and tab.count(css(".storefront")) == 2
}

test "days pass by themselves, faster on Hurry and not at all on Pause" {
  tab = open_tab("/")
  wait(2500ms)
  expect tab.texts(css(".day")) == ["Day 4"]
  tab.click("Hurry")
  wait(1s)
  expect tab.texts(css(".day")) == ["Day 7"]
  tab.click("Pause")
  wait(1m)
  expect tab.texts(css(".day")) == ["Day 7"]
}

test "Next day plays one day and stops the clock" {
  tab = open_tab("/")
  tab.click("Next day")
  wait(1m)
  expect tab.texts(css(".day")) == ["Day 3"] and tab.attribute("Pause", "aria-pressed") == "true"
}
