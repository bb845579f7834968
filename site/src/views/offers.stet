// What one household is offered, for the chosen trade, and which offer it takes.
import fields
import extra/data_table { column }
import ../focus
import ../grid { Spot }
import ../market { Offer }
import ../names
import ../session
import ./tint { tint }

data OfferRow {
  id: Text,
  name: Text,
  price: Int,
  walk: Int,
  total: Int,
  color: Int?,
  is_taken: Bool,
}

OfferRow is fields.Fields

// The offer that's taken comes first, and the rest follow from the cheapest.
fn offer_rows(home: Spot) -> List<OfferRow> {
  taken = market.best_offer(session.walks, session.town.shops, focus.trade, home)
  var offers = session.town.spots_of(focus.trade).filter_map(spot => {
    Offer {
      seller: :shop(spot),
      price: session.town.shops[spot].price,
      walk: try session.walks.between(home, spot),
    }
  })

  offers.push(Offer { seller: :pedlar, price: focus.trade.pedlar_price, walk: 0 })
  offers
    .map(offer => row_for(offer, offer == taken))
    .sorted_by(row => (not row.is_taken, row.total))
}

fn row_for(offer: Offer, is_taken: Bool) -> OfferRow {
  (id, name, color) = match offer.seller {
    :shop(spot) =>
      ("{spot}", names.keeper(session.town.shops[spot]), some(Int(session.town.shops[spot].color)))
    :pedlar => ("pedlar", "Pedlar", none)
  }

  OfferRow { id, name, price: offer.price, walk: offer.walk, total: offer.total(), color, is_taken }
}

pub view Offers(home: Spot) {
  live rows = offer_rows(home)
  live columns = [
    column("name", "Seller", sortable: false),
    column("price", "Price", sortable: false, numeric: true),
    column("walk", "Walk", sortable: false, numeric: true),
    column("total", "Total", sortable: false, numeric: true),
  ]
  live offers = data_table.table(@rows, row => row.id, @columns)

  if @rows.first() is some(taken) {
    <p>
      "Buys {focus.trade.goods} from {if taken.color is none { "the pedlar, at the door" } else { taken.name }}."
    </p>
  }
  <data_table.Table table={@offers} label="Offers" cards={false}>
    view cell(row, field) {
      <span class.chosen={row.is_taken}>
        if field == "name" { <span class="swatch {tint(row.color)}"></span> }
        "{@offers.cell_text(row, field)}"
      </span>
    }
  </data_table.Table>
  if @offers.page_count > 1 { <data_table.Footer table={@offers}/> }
}
