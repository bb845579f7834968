// The panel about the building that was clicked.
import icons { Icon }
import ../departure { Departure }
import ../focus
import ../grid { Spot }
import ../market { Shop }
import ../names
import ../session
import ../shopkeeper
import ../town { Town }
import ../walks { Walks }
import ./offers { Offers }
import ./prospects { Prospects }

pub view Inspector() {
  <section class="panel inspector" aria-label="Details" tabindex="-1">
    if focus.building is some(spot) {
      <header>
        <h2>{title(spot)}</h2>
        <button class="icon ghost small" aria-label="Close details" on.click={focus.close()}>
          <Icon name={icons.x}/>
        </button>
      </header>
      if session.town.shops.get(spot) is some(shop) {
        <Accounts spot={spot} shop={shop}/>
      } else if session.land.at(spot) == :cottage {
        <Offers home={spot}/>
      } else {
        <Prospects spot={spot}/>
      }
    } else {
      <p class="muted">
        "Each household buys where the price plus the walk is lowest, at a coin for each square of lane. Click any building to see its sums."
      </p>
    }
  </section>
}

fn title(spot: Spot) -> Text {
  if session.town.shops.get(spot) is some(shop) { return names.keeper_and_trade(shop) }
  if session.land.at(spot) == :cottage { names.cottage(spot) } else { "Empty storefront" }
}

view Accounts(spot: Spot, shop: Shop) {
  live customers = market.customers(session.walks, session.town.shops, shop.trade, :shop(spot))
  live profit = @customers * shop.price - shop.trade.rent

  <dl>
    <dt>"{@customers.with_noun("home", "homes")} at {shop.price.with_noun("coin", "coins")}"</dt>
    <dd>"{@customers * shop.price}"</dd>
    <dt>"Rent"</dt>
    <dd>"−{shop.trade.rent}"</dd>
    <dt class="sum">
      if @profit < 0 { "Loss each day" } else { "Profit each day" }
    </dt>
    <dd class="sum" class.behind={@profit < 0}>"{@profit.abs()}"</dd>
  </dl>
  <p class="thought">"“{thought(session.town, session.walks, spot)}”"</p>
  if not shop.missed_on.is_empty() {
    <p class="behind">
      "Missed the rent on {shop.missed_on.size} of the last {town.days_remembered} days. At {town.fatal_misses} the shop closes."
    </p>
  }
}

// The older shops move first, so today's prices may not be the ones that this shop answers.
fn thought(today: Town, walks: Walks, spot: Spot) -> Text {
  seen =
    today.seen_on_next_turn(walks, spot) else return "I can't pay the rent. I'm closing tomorrow."

  if today.next_departure(walks) is some(leaving) and leaving.from == spot {
    return farewell(leaving)
  }

  shop = today.shops[spot]
  plan = shopkeeper.best_plan(walks, seen, spot, shop.trade, shop.opened_on)
  next = shopkeeper.next_price(walks, seen, spot, shop)
  if plan.customers == 0 {
    "Nobody would come at any price."
  } else if next < shop.price {
    "At {plan.price} I'd have {plan.customers.with_noun("customer", "customers")}. I'm coming down."
  } else if next > shop.price {
    "I could get away with {plan.price}. I'm going up."
  } else if plan.price != shop.price {
    "I'd like to ask {plan.price}, but I'd miss the rent on the way. I'm staying at {shop.price}."
  } else {
    "{plan.price} is just the right price."
  }
}

fn farewell(leaving: Departure) -> Text {
  match leaving.kind {
    :moves_for_gain(_) => "I'd take more on another corner. I'm moving tomorrow."
    :moves_for_bidder(_, bidder) => "A {bidder.noun()} wants this storefront. I'm moving tomorrow."
    :sells_up(bidder) => "A {bidder.noun()} wants this storefront. I'm selling up tomorrow."
  }
}
