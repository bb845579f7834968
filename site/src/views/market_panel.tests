import test_tabs { css }
import ../playing { bridge_the_ford, open_paused, pass_days, texts }

with test_tabs

test "the table has each seller's price, customers and takings" {
  tab = open_paused()
  expect texts(tab, ".market td")
    == ["Pim", "10", "7", "70", "Tilly", "9", "4", "36", "Pedlar", "14", "0", "0"]
  expect tab.count(css(".market .behind")) == 0

  bridge_the_ford(tab)
  pass_days(tab, 2)
  expect texts(tab, ".market td")
    == ["Pim", "10", "0", "0", "Tilly", "7", "11", "77", "Pedlar", "14", "0", "0"]
  expect texts(tab, ".market .behind") == ["0"]
}

test "the pedlar has every customer of a trade that has no shop" {
  tab = open_paused()
  tab.click("Florist")
  expect texts(tab, ".market header > *") == ["Who sells flowers", "Rent 210 a day"]
  expect texts(tab, ".market td") == ["Pedlar", "17", "11", "187"]
  expect tab.has_text(css(".market .imagined"), "7 homes at 13 coins, which makes 91.")
}
