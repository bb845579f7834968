// The panel about the building that was clicked.
import icons { Icon }
import ../focus
import ../grid { Spot }
import ../market { Shop }
import ../names
import ../session
import ../shopkeeper
import ../town
import ./offers { Offers }
import ./prospects { Prospects }

pub view Inspector() {
  <section class="panel inspector" aria-label="Details" tabindex="-1">
    if focus.building is some(spot) {
      <header>
        <h2>{title(spot)}</h2>
        <button class="icon ghost small" aria-label="Close details" on.click={focus.close()}>
          <Icon name={icons.x}/>
        </button>
      </header>
      if session.town.shops.get(spot) is some(shop) {
        <Accounts spot={spot} shop={shop}/>
      } else if session.land.at(spot) == :cottage {
        <Offers home={spot}/>
      } else {
        <Prospects spot={spot}/>
      }
    } else {
      <p class="muted">
        "Each household buys where the price plus the walk is lowest, at a coin for each square of lane. Click any building to see its sums."
      </p>
    }
  </section>
}

fn title(spot: Spot) -> Text {
  if session.town.shops.get(spot) is some(shop) { return names.keeper_and_trade(shop) }
  if session.land.at(spot) == :cottage { names.cottage(spot) } else { "Empty storefront" }
}

view Accounts(spot: Spot, shop: Shop) {
  live customers = market.customers(session.walks, session.town.shops, shop.trade, :shop(spot))
  live profit = @customers * shop.price - shop.trade.rent
  live plan =
    shopkeeper.best_plan(session.walks, session.town.shops, spot, shop.trade, shop.opened_on)

  <dl>
    <dt>"{@customers.with_noun("home", "homes")} at {shop.price.with_noun("coin", "coins")}"</dt>
    <dd>"{@customers * shop.price}"</dd>
    <dt>"Rent"</dt>
    <dd>"−{shop.trade.rent}"</dd>
    <dt class="sum">
      if @profit < 0 { "Loss each day" } else { "Profit each day" }
    </dt>
    <dd class="sum" class.behind={@profit < 0}>"{@profit.abs()}"</dd>
  </dl>
  <p class="thought">"“{thought(shop, @plan)}”"</p>
  if not shop.missed_on.is_empty() {
    <p class="behind">
      "Missed the rent on {shop.missed_on.size} of the last {town.days_remembered} days. At {town.fatal_misses} the shop closes."
    </p>
  }
}

fn thought(shop: Shop, plan: shopkeeper.Plan) -> Text {
  if plan.customers == 0 {
    "Nobody would come at any price."
  } else if plan.price < shop.price {
    "At {plan.price} I'd have {plan.customers.with_noun("customer", "customers")}. I'm coming down."
  } else if plan.price > shop.price {
    "I could get away with {plan.price}. I'm going up."
  } else {
    "{plan.price} is just the right price."
  }
}
