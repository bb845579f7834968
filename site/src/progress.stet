// The goal. A trade is sustained once it has paid its rent for a week, which brings settlers, and
// sustaining every trade at once earns the town its market charter.
import json { Json }
import ./trade { Trade }

pub const days_to_sustain = 7

pub const first_settlers = 14

// How many cottages there may be, by the number of trades that have ever been sustained.
const cottage_limits = [first_settlers, 16, 22, 28, 35, 43, 51, 60, 72]

pub type Streak = Int where 0 <= it <= days_to_sustain

// `streaks` has the days in a row on which some shop of each trade has covered its rent. A trade
// stays in `earned` even if it's lost later.
pub type Progress {
  streaks: Map<Trade, Streak> = Map(),
  earned: Set<Trade> = Set(),
  pub readonly chartered_on: Int? = none,
}

pub Progress is Json

pub fn Progress.new() -> Progress {
  claim every trade: Trade { result.streak(trade) == 0 and not result.has_earned(trade) }
  claim result.chartered_on is none and result.cottage_limit() == first_settlers

  Progress {}
}

pub fn Progress.streak(self, trade: Trade) -> Streak { @streaks.get(trade) else 0 }
pub fn Progress.is_sustained(self, trade: Trade) -> Bool { @streak(trade) == days_to_sustain }
pub fn Progress.has_earned(self, trade: Trade) -> Bool { @earned.has(trade) }
pub fn Progress.sustained_count(self) -> Int { Trade.all.count(trade => @is_sustained(trade)) }
pub fn Progress.cottage_limit(self) -> Int { cottage_limits[@earned_count()] }
fn Progress.earned_count(self) -> Int { Trade.all.count(trade => @has_earned(trade)) }

pub fn Progress.rank(self) -> Str {
  if @chartered_on is not none { return "Market town" }

  match @earned_count() {
    0..=1 => "Hamlet"
    2..=3 => "Village"
    4..=5 => "Busy village"
    else => "Small town"
  }
}

// `paying` has the trades that covered their rent on the day that has just ended.
pub fn Progress.record(edit self, paying: [Trade], today: Int) {
  claim @follows(old self, today)
  claim every trade: Trade {
    @streak(trade)
      == if paying.has(trade) { min(old @streak(trade) + 1, days_to_sustain) } else { 0 }
  }

  // Settlers never leave, so no cottage that stands is ever over the limit.
  claim @cottage_limit() >= old @cottage_limit()

  for done, trade in Trade.all {
    invariant @chartered_on == old @chartered_on
    invariant every other: Trade {
      if Int(other) < done {
        @streak(other)
            == (if paying.has(other) { min(old @streak(other) + 1, days_to_sustain) } else { 0 })
          and @has_earned(other) == (old @has_earned(other) or @is_sustained(other))
      } else {
        @streak(other) == old @streak(other) and @has_earned(other) == old @has_earned(other)
      }
    }

    @streaks[trade] = if paying.has(trade) { min(@streak(trade) + 1, days_to_sustain) } else { 0 }
    if @is_sustained(trade) { @earned.add(trade) }
  }

  if @chartered_on is none and @sustained_count() == Trade.all.size { @chartered_on = today }
}

// A full week is the only way to earn a trade, and a full week of every trade at once is the only
// way to the charter. Neither is ever taken back.
pub spec fn Progress.follows(self, before: Progress, today: Int) -> Bool {
  is_complete = every trade: Trade { @streak(trade) == days_to_sustain }
  (every trade: Trade {
    @has_earned(trade) == (before.has_earned(trade) or @streak(trade) == days_to_sustain)
  })
    and @chartered_on
      == if before.chartered_on is none and is_complete { some(today) } else { before.chartered_on }
}
