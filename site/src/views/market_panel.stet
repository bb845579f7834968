// The chosen trade's figures: who sells, at what price, and to how many.
import fields
import extra/data_table { column }
import ../focus
import ../market { Seller }
import ../session
import ./price_chart { PriceChart }
import ./seller_label { SellerLabel }
import ./tint { tint }

data SellerRow {
  id: Text,
  name: Text,
  price: Int,
  homes: Int,
  takings: Int,
  color: Int?,
  is_behind: Bool,
}

SellerRow is fields.Fields

live rows = seller_rows()
live lines = session.game.prices.lines_of(focus.trade)

fn seller_rows() -> List<SellerRow> {
  shares = market.shares(session.walks, session.town.shops, focus.trade)
  sellers = session.town.spots_of(focus.trade).map(spot => Seller.shop(spot)) + [Seller.pedlar]
  sellers.map(seller => row_for(seller, shares.get(seller) else 0))
}

fn row_for(seller: Seller, homes: Int) -> SellerRow {
  SellerLabel { id, name, color } = SellerLabel.of(seller)

  // The pedlar pays no rent.
  (price, rent) = match seller {
    :shop(spot) => (session.town.shops[spot].price, focus.trade.rent)
    :pedlar => (focus.trade.pedlar_price, 0)
  }

  takings = homes * price
  SellerRow { id, name, price, homes, takings, color, is_behind: takings < rent }
}

pub view MarketPanel() {
  live columns = [
    column("name", "Seller", sortable: false),
    column("price", "Price", sortable: false, numeric: true),
    column("homes", "Homes", sortable: false, numeric: true),
    column("takings", "Takings", sortable: false, numeric: true),
  ]
  live sellers = data_table.table(@rows, row => row.id, @columns)

  <section class="panel market">
    <header>
      <h2>"Who sells {focus.trade.goods}"</h2>
      <p class="muted">"Rent {focus.trade.rent} a day"</p>
    </header>
    <data_table.Table table={@sellers} label="Sellers" cards={false} style.max-height="14rem">
      view cell(row, field) {
        match field {
          "name" => <span><span class="swatch {tint(row.color)}"></span>{row.name}</span>
          "takings" => <span class.behind={row.is_behind}>"{row.takings}"</span>
          else => "{@sellers.cell_text(row, field)}"
        }
      }
    </data_table.Table>
    if @sellers.page_count > 1 { <data_table.Footer table={@sellers}/> }
    if focus.imagined is some(plan) {
      <p class="imagined muted">
        "There's no {plan.trade.noun()} yet. The pale patch on the map is the best that one could do: {plan.customers.with_noun("home", "homes")} at {plan.price.with_noun("coin", "coins")}, which makes {plan.takings()}."
      </p>
    }
    if not @lines.is_empty() {
      <PriceChart trade={focus.trade} lines={@lines} today={session.town.day}/>
    }
  </section>
}
