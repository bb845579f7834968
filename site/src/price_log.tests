import random
import ./random_play

test "each shop's line has its price on each of the last thirty days that it was open" (seed: u64) {
  set_time_limit(120s)
  var rng = random.new(seed), game = random_play.scattered(edit rng)
  var history = Map<(Trade, Int), List<Point>>()
  for _ in 0..40 {
    random_play.meddle(edit game, edit rng)
    game.advance()
    for _, shop in game.town.shops {
      history.get_or_insert((shop.trade, shop.opened_on), [])
        .push(Point { day: game.town.day, price: shop.price })
    }
  }

  // It's now day 42.
  for trade in Trade.all {
    recent = history.filter_map((key, points) => {
      kept = points.filter(point => point.day >= 13)
      if key.0 == trade and not kept.is_empty() { (key.1, kept) } else { none }
    })

    expect game.prices.lines_of(trade).map(line => (line.shop.opened_on, line.points)) == recent
  }
}
