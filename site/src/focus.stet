// What the player is looking at.
import ./trade { Trade }

// The trade whose catchments are shown.
pub var trade = Trade.baker

pub fn show_trade(chosen: Trade) { @trade = chosen }
