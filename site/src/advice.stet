// What the player might do next.
import ./departure { Departure }
import ./game { Game }
import ./grid { Spot }
import ./market { Shops }
import ./names
import ./outlook
import ./progress { days_to_sustain }
import ./shopkeeper { Plan }
import ./trade { Trade }
import ./walks { Walks }

// `trade` is the one whose catchments would make the advice plain.
pub data Advice { title: Text, text: Text, trade: Trade? = none }

pub fn next_step(game: Game, walks: Walks) -> Advice {
  if groundwork(game, walks) is some(advice) { return advice }
  for trade in Trade.all {
    if help_for(game, walks, trade) is some(advice) { return advice }
  }

  if game.progress.chartered_on is none {
    Advice {
      title: "Every trade is open",
      text: "Keep all eight paying their rent for {days_to_sustain} days, and the market charter is yours.",
    }
  } else {
    Advice {
      title: "A market town",
      text: "Every trade has a home here. Stir up a price war, or try another valley.",
    }
  }
}

pub fn suggests_ford(game: Game) -> Bool {
  game.valley == :banks
    and game.town.land == game.valley.land()
    and game.town.spots_of(:baker).size == 2
}

fn groundwork(game: Game, walks: Walks) -> Advice? {
  cut_off = walks.homes.count(home => walks.is_cut_off(home))
  if suggests_ford(game) {
    Advice {
      title: "Build a footbridge",
      text: "You lay out the town, and shopkeepers do the rest. Each bank's baker has no rival, so bread is dear. Lay a lane across the river and watch.",
    }
  } else if walks.homes.is_empty() {
    Advice { title: "Start a village", text: "Lay a lane, and put a few cottages beside it." }
  } else if game.town.land.count(:storefront) == 0 {
    Advice {
      title: "Make room for a shop",
      text: "Put an empty storefront beside a lane, and see who comes.",
    }
  } else if cut_off > 0 {
    Advice {
      title: "{cut_off.with_noun("cottage is", "cottages are")} cut off",
      text: "People only walk on lanes. Join each cottage that has a question mark to a storefront.",
    }
  } else {
    none
  }
}

fn help_for(game: Game, walks: Walks, trade: Trade) -> Advice? {
  (noun, spots) = (trade.noun(), game.town.spots_of(trade))
  (title, text) = match outlook.of(game, walks, trade) {
    :sustained | :proving(_) => return none
    :struggling(_) if spots.any(spot => is_crowded_out(walks, game.town.shops, spot)) => (
      "Too many {noun}s",
      "None of them covers the rent. Wait for one to fail, or clear a storefront.",
    )
    :struggling(takings) if spots.size > 1 => (
      "The {noun}s are behind on rent",
      "The best of them takes {takings} and owes {trade.rent}. Each needs more homes within a short walk.",
    )
    :struggling(takings) => (
      "The {noun} is behind on rent",
      "The shop takes {takings} and owes {trade.rent}. It needs more homes within a short walk.",
    )
    :about_to_open(_) => (
      "A {noun} is on the way",
      "An empty storefront has enough customers. One shop opens each day.",
    )
    :buying_out(_, leaving, days_left) => ("A {noun} wants to open", bid(game, leaving, days_left))
    :needs_storefront(_) => (
      "A {noun} wants to open",
      "The customers are there, but every storefront that's near enough is taken or spoken for. Build one in the middle, or clear a shop that you can spare and rebuild there.",
    )
    :needs_customers(plan) => ("Attract a {noun}", shortfall(game, plan))
    :no_prospects => ("Attract a {noun}", "No home is near enough to a storefront.")
  }

  Advice { title, text, trade }
}

// Whether a shop would do better without its rivals, and well enough to cover the rent.
fn is_crowded_out(walks: Walks, shops: Shops, spot: Spot) -> Bool {
  shop = shops[spot]
  alone = shopkeeper.best_plan(walks, Shops(), spot, shop.trade, shop.opened_on)
  crowded = shopkeeper.best_plan(walks, shops, spot, shop.trade, shop.opened_on)
  alone.covers_rent() and alone.takings() > crowded.takings()
}

fn bid(game: Game, leaving: Departure, days_left: Int) -> Text {
  keeper = names.keeper_and_trade(game.town.shops[leaving.from])
  answer = if leaving.kind is :sells_up(_) { "sell up" } else { "move" }
  "As things stand, {keeper} would be bought out in {days_left.with_noun("day", "days")}, and {answer}. To keep that shop where it is, build another storefront in the middle."
}

fn shortfall(game: Game, plan: Plan) -> Text {
  is_expecting =
    Trade.all.any(trade => game.progress.streak(trade) > 0 and not game.progress.has_earned(trade))
  remedy = match game.settlers_waiting() {
    none => "Put more cottages a short walk from it."
    some(waiting) if waiting > 0 =>
      "You have {waiting.with_noun("cottage", "cottages")} to place, and the nearer the better."
    _ if is_expecting => "More settlers come when a new trade has paid its rent for a week."
    else => "Try a shortcut, a more central storefront, or moving the furthest cottages in."
  }

  "The best storefront would take {plan.takings()}, and the rent is {plan.trade.rent}. {remedy}"
}
