import random
import test_tabs { css }
import ../blueprints
import ../playing { bridge_the_ford, click_square, map, open_paused, pass_days, texts }
import ../random_play
import ../squares { ford, tillys_bakery, yaras_bakery }

with test_tabs

test "a cottage shows each offer in reach, and the walk that it takes" {
  tab = open_paused()
  click_square(tab, (7, 8))
  expect texts(tab, ".inspector td") == ["Pim", "10", "3", "13", "Pedlar", "14", "0", "14"]

  click_square(tab, ford)
  pass_days(tab, 2)
  expect texts(tab, ".inspector :is(h2, p)") == ["Gorse Corner", "Buys bread from Tilly."]
  expect texts(tab, ".inspector td")
    == ["Tilly", "7", "5", "12", "Pim", "10", "3", "13", "Pedlar", "14", "0", "14"]
  expect tab.attribute(css(".walk"), "d")
    == "M312 360L312 312L360 312L408 312L456 312L504 312L504 264"

  tab.click("Florist")
  expect texts(tab, ".inspector p") == ["Buys flowers from the pedlar, at the door."]
}

test "a shop shows its accounts as it's ruined, and then what could replace it" {
  tab = open_paused()
  bridge_the_ford(tab)
  tab.press("left")
  tab.press("up")
  tab.press("enter")
  expect texts(tab, ".inspector :is(h2, dt, dd)")
    == ["Pim the baker", "7 homes at 10 coins", "70", "Rent", "−30", "Profit each day", "40"]

  pass_days(tab, 4)
  expect texts(tab, ".inspector :is(dt, dd)")
    == ["0 homes at 8 coins", "0", "Rent", "−30", "Loss each day", "30"]
  expect texts(tab, ".inspector p") == [
    "“At 7 I'd have 7 customers. I'm coming down.”",
    "Missed the rent on 2 of the last 10 days. At 5 the shop closes.",
  ]

  // Seven households would pay a new baker 5, and ten would pay a barber 9.
  pass_days(tab, 3)
  expect texts(tab, ".inspector h2") == ["Empty storefront"]
  expect texts(tab, ".inspector .chosen") == ["Baker", "35", "30", "Barber", "90", "90"]
}

test "clicking a shop shows its trade, and the details go when it's cleared" {
  tab = open_paused()
  tab.click("Florist")
  tab.click("Look")
  click_square(tab, tillys_bakery)
  expect texts(tab, "aside h2")[1..] == ["Tilly the baker", "Who sells bread"]
  tab.click("Close details")
  expect tab.count(css(".inspected")) == 0

  click_square(tab, tillys_bakery)
  expect tab.count(css(".inspected")) == 1
  tab.click("Clear")
  click_square(tab, tillys_bakery)
  expect tab.count(css(".inspected")) == 0 and tab.count(css(".inspector h2")) == 0
}

test "a shopkeeper says which way the price is going" {
  tab = open_paused()
  for key in ["down", "up", "right", "enter"] { tab.press_in(map, key) }
  expect texts(tab, ".thought") == ["“9 is just the right price.”"]

  for key in ["left", "down", "enter"] { tab.press(key) }
  pass_days(tab, 7)
  expect texts(tab, ".thought") == ["“I could get away with 8. I'm going up.”"]
}

test "a shopkeeper who keeps a price that pays doesn't say that it's coming down" {
  tab = open_paused(blueprints.far_hamlet())
  click_square(tab, yaras_bakery)
  pass_days(tab, 1)
  expect texts(tab, ".thought") == ["“At 4 I'd have 14 customers. I'm coming down.”"]
  pass_days(tab, 1)
  expect texts(tab, ".thought")
    == ["“I'd like to ask 4, but I'd miss the rent on the way. I'm staying at 10.”"]
}

test "a shopkeeper whom nobody can reach says so, and comes down a coin all the same" {
  tab = open_paused()
  tab.click("Clear")
  click_square(tab, (11, 7))
  tab.click("Look")
  click_square(tab, tillys_bakery)
  expect texts(tab, ".inspector :is(dt, dd)")
    == ["0 homes at 9 coins", "0", "Rent", "−30", "Loss each day", "30"]
  expect texts(tab, ".inspector p") == ["“Nobody would come at any price.”"]

  pass_days(tab, 1)
  expect texts(tab, ".inspector dt")[0] == "0 homes at 8 coins"
  expect texts(tab, ".inspector p") == [
    "“Nobody would come at any price.”",
    "Missed the rent on 1 of the last 10 days. At 5 the shop closes.",
  ]
}

test "a shopkeeper who's about to close promises no new price" {
  tab = open_paused()
  bridge_the_ford(tab)
  for key in ["left", "up", "enter"] { tab.press(key) }
  pass_days(tab, 6)
  expect texts(tab, ".thought") == ["“I can't pay the rent. I'm closing tomorrow.”"]
  pass_days(tab, 1)
  expect texts(tab, ".inspector h2") == ["Empty storefront"]
}

fn expect_words_to_come_true(today: Town) {
  var tomorrow = copy today
  leaving = tomorrow.advance()
  walks = Walks(today.land)
  for spot, shop in today.shops {
    said = thought(today, walks, spot)
    now = tomorrow.storefront_of(shop.opened_on)
    expect match now.map(storefront => Int(tomorrow.shops[storefront].price) - shop.price) {
      none => said.contains(if leaving?.from == spot { "selling up" } else { "closing" })
      _ if now != spot => said.contains("moving")
      _ if said == "Nobody would come at any price." => true
      some(0) =>
        said.contains("staying at {shop.price}.") or said.starts_with("{shop.price} is just")
      some(1) => said.contains("going up")
      else => said.contains("coming down")
    }
  }
}

test "whatever a shopkeeper says of tomorrow is what the next day brings" (seed: u64) {
  set_time_limit(120s)
  var rng = random.new(seed), game = random_play.scattered(edit rng)
  for _ in 0..15 {
    random_play.meddle(edit game, edit rng)
    expect_words_to_come_true(game.town)
    game.advance()
  }
}

test "so it is in cramped towns, where shops are bought out" (seed: u64) {
  set_time_limit(120s)
  var rng = random.new(seed), game = random_play.cramped(edit rng)
  for _ in 0..40 {
    random_play.grow(edit game, edit rng)
    expect_words_to_come_true(game.town)
    game.advance()
  }
}
