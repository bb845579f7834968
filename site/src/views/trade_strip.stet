// The eight trades, from common to rare. Each card shows how its trade stands, and picks it.
import icons { Icon }
import ../focus
import ../outlook { Outlook }
import ../session
import ../trade { Trade }
import ./emblem { Emblem }

pub view TradeStrip() {
  <div class="trades" role="group" aria-label="Trades, from common to rare">
    for trade in Trade.all { <TradeCard trade={trade}/> }
  </div>
}

fn mood(standing: Outlook) -> Literal {
  match standing {
    :sustained => "sustained"
    :proving(_) => "proving"
    :struggling(_) => "struggling"
    :about_to_open(_) | :buying_out(_, _, _) | :needs_storefront(_) => "keen"
    :needs_customers(_) | :no_prospects => "absent"
  }
}

view TradeCard(trade: Trade) {
  live standing = outlook.of(session.game, session.walks, trade)

  <button
    class="plain trade {mood(@standing)}"
    class.bidding={@standing is :buying_out(_, _, _)}
    aria-label={trade.title}
    aria-description={@standing.summary()}
    aria-pressed={focus.trade == trade}
    on.click={focus.show_trade(trade)}
  >
    <span class="medal"><Emblem trade={trade}/></span>
    <b>{trade.title}</b>
    <small>
      if @standing is :sustained { <Icon name={icons.check}/> }
      {@standing.summary()}
    </small>
    <span class="bar"><span style.width="{@standing.percent(trade)}%"></span></span>
  </button>
}
