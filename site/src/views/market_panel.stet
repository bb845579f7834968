// The chosen trade's figures: who sells, at what price, and to how many.
import fields
import extra/data_table { column }
import ../focus
import ../market { Seller }
import ../names
import ../session
import ./price_chart { PriceChart }
import ./tint { tint }

// The pedlar pays no rent, and has no color.
data SellerRow {
  id: Text,
  name: Text,
  price: Int,
  homes: Int,
  takings: Int,
  color: Int? = none,
  is_behind: Bool = false,
}

SellerRow is fields.Fields

live rows = seller_rows()
live lines = session.game.prices.lines_of(focus.trade)

fn seller_rows() -> List<SellerRow> {
  shares = market.shares(session.walks, session.town.shops, focus.trade)
  sellers = session.town.spots_of(focus.trade).map(spot => Seller.shop(spot)) + [Seller.pedlar]
  sellers.map(seller => row_for(seller, shares.get(seller) else 0))
}

fn row_for(seller: Seller, homes: Int) -> SellerRow {
  :shop(spot) = seller else {
    price = focus.trade.pedlar_price
    return SellerRow { id: "pedlar", name: "Pedlar", price, homes, takings: homes * price }
  }

  shop = session.town.shops[spot]
  takings = homes * shop.price
  SellerRow {
    id: "{spot}",
    name: names.keeper(shop),
    price: shop.price,
    homes,
    takings,
    color: shop.color,
    is_behind: takings < shop.trade.rent,
  }
}

pub view MarketPanel() {
  live columns = [
    column("name", "Seller", sortable: false),
    column("price", "Price", sortable: false, numeric: true),
    column("homes", "Homes", sortable: false, numeric: true),
    column("takings", "Takings", sortable: false, numeric: true),
  ]
  live sellers = data_table.table(@rows, row => row.id, @columns)

  <section class="panel market">
    <header>
      <h2>"Who sells {focus.trade.goods}"</h2>
      <p class="muted">"Rent {focus.trade.rent} a day"</p>
    </header>
    <data_table.Table table={@sellers} label="Sellers" cards={false} style.max-height="14rem">
      view cell(row, field) {
        match field {
          "name" => <span><span class="swatch {tint(row.color)}"></span>{row.name}</span>
          "takings" => <span class.behind={row.is_behind}>"{row.takings}"</span>
          else => "{@sellers.cell_text(row, field)}"
        }
      }
    </data_table.Table>
    if @sellers.page_count > 1 { <data_table.Footer table={@sellers}/> }
    if focus.imagined is some(plan) {
      <p class="imagined muted">
        "There's no {plan.trade.noun()} yet. The pale patch on the map is the best that one could do: {plan.customers.with_noun("home", "homes")} at {plan.price.with_noun("coin", "coins")}, which makes {plan.takings()}."
      </p>
    }
    if not @lines.is_empty() {
      <PriceChart trade={focus.trade} lines={@lines} today={session.town.day}/>
    }
  </section>
}
