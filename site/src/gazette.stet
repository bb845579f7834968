// The town's news, which is found by comparing one day with the next.
import json { Json }
import ./departure { Departure }
import ./grid { Spot }
import ./market { Shop }
import ./names
import ./progress { Progress }
import ./town { Town }
import ./trade { Trade }
import ./walks { Walks }

const stories_kept = 40

// A war that drags on is only news again after this long.
const days_between_wars = 40

pub type Topic = opened | closed | price_war | sustained | faltered | moved | sold
pub Topic is Json
pub data Story { key number: Int, day: Int, topic: Topic, trade: Trade, text: Text }
pub Story is Json

// The newest story is first.
pub type Gazette { pub readonly stories: List<Story> = [] }
pub Gazette is Json

pub fn Gazette.new() -> Gazette { Gazette {} }

fn Gazette.print(edit self, day: Int, topic: Topic, trade: Trade, text: Str) {
  number = (@stories.first()?.number else 0) + 1
  @stories.insert(0, Story { number, day, topic, trade, text })
  @stories.truncate(stories_kept)
}

pub fn Gazette.report_shops(edit self, before: Town, after: Town, event: Departure?, walks: Walks) {
  for spot, shop in before.shops {
    if not after.shops.has(spot) and event?.from != spot {
      @print(after.day, :closed, shop.trade, closing(shop, after))
    }
  }

  for trade in Trade.all {
    is_old_news = @stories.any(
      story => story.topic == :price_war
        and story.trade == trade
        and story.day > after.day - days_between_wars
    )
    if not is_old_news and price_war(before, after, walks, trade) is some(text) {
      @print(after.day, :price_war, trade, text)
    }
  }

  if event is some(leaving) {
    shop = before.shops[leaving.from]
    (topic, text) = parting(shop, leaving, after)
    @print(after.day, topic, shop.trade, text)
  }

  for _, shop in after.shops {
    if shop.opened_on == after.day { @print(after.day, :opened, shop.trade, opening(shop, after)) }
  }
}

pub fn Gazette.report_progress(
  edit self,
  before: Progress,
  after: Progress,
  day: Int,
  has_limits: Bool,
) {
  // If several trades are earned on one day, the first story has all of their settlers.
  var settlers = if has_limits { after.cottage_limit() - before.cottage_limit() } else { 0 }
  for trade in Trade.all {
    if before.is_sustained(trade) and not after.is_sustained(trade) {
      @print(day, :faltered, trade, "No {trade.noun()} covered the rent, so the week starts again.")
    } else if after.is_sustained(trade) and not before.is_sustained(trade) {
      count = if before.has_earned(trade) { 0 } else { replace(edit settlers, 0) }
      arrivals = if count > 0 { " {count} settlers arrive." } else { "" }
      @print(day, :sustained, trade, "The town sustains a {trade.noun()}!{arrivals}")
    }
  }
}

fn opening(shop: Shop, town: Town) -> Text {
  rivals = if town.spots_of(shop.trade).size > 1 { "another" } else { "a" }
  "{names.keeper(shop)} sets up as {rivals} {shop.trade.noun()}, {asking(shop)}."
}

fn asking(shop: Shop) -> Text { "asking {shop.price.with_noun("coin", "coins")}" }

fn closing(shop: Shop, after: Town) -> Text {
  text = "{names.keeper_and_trade(shop)} can't pay the rent, and closes."
  match after.spots_of(shop.trade) {
    [last] if after.shops[last].opened_on < after.day =>
      "{text} {names.keeper(after.shops[last])} has a monopoly."
    else => text
  }
}

fn parting(shop: Shop, leaving: Departure, after: Town) -> (Topic, Text) {
  keeper = names.keeper_and_trade(shop)
  match leaving.kind {
    :moves_for_gain(to) =>
      (:moved, "{keeper} moves to a better corner, {asking(after.shops[to.spot])}.")
    :moves_for_bidder(to, bidder) => (
      :moved,
      "{keeper} is bought out by a {bidder.noun()}, and moves to another corner, {asking(after.shops[to.spot])}.",
    )
    :sells_up(bidder) => (:sold, "{keeper} is bought out by a {bidder.noun()}, and sells up.")
  }
}

// It's a war when two shops that the same household can reach both cut their prices on one day.
fn price_war(before: Town, after: Town, walks: Walks, trade: Trade) -> Text? {
  cutters = before.spots_of(trade).filter(spot => {
    was = before.shops[spot]
    after.storefront_of(was.opened_on) is some(now) and after.shops[now].price < was.price
  })

  for i, one in cutters {
    other = cutters[i + 1..].first_where(spot => share_a_home(walks, one, spot)) else continue
    (first, second) = (names.keeper(before.shops[one]), names.keeper(before.shops[other]))
    return "Price war! {first} and {second} both cut the price of {trade.goods}."
  }

  none
}

fn share_a_home(walks: Walks, one: Spot, other: Spot) -> Bool {
  walks.homes.any(
    home => walks.between(home, one) is not none and walks.between(home, other) is not none
  )
}
