// What one household is offered, for the chosen trade, and which offer it takes.
import fields
import extra/data_table { column }
import ../focus
import ../grid { Spot }
import ../market { Offer, Seller }
import ../session
import ./seller_label { SellerLabel }
import ./tint { tint }

data OfferRow {
  id: Text,
  name: Text,
  price: Int,
  walk: Int,
  total: Int,
  color: Int?,
  is_taken: Bool,
}

OfferRow is fields.Fields

// The offer that's taken comes first, and the rest follow from the cheapest.
fn offer_rows(home: Spot, taken: Offer) -> List<OfferRow> {
  var offers = session.town.spots_of(focus.trade).filter_map(spot => {
    Offer {
      seller: :shop(spot),
      price: session.town.shops[spot].price,
      walk: try session.walks.between(home, spot),
    }
  })

  offers.push(Offer { seller: :pedlar, price: focus.trade.pedlar_price, walk: 0 })
  offers
    .map(offer => row_for(offer, offer == taken))
    .sorted_by(row => (not row.is_taken, row.total))
}

fn row_for(offer: Offer, is_taken: Bool) -> OfferRow {
  SellerLabel { id, name, color } = SellerLabel.of(offer.seller)
  OfferRow { id, name, price: offer.price, walk: offer.walk, total: offer.total(), color, is_taken }
}

fn in_words(seller: Seller) -> Text {
  if seller == :pedlar { "the pedlar, at the door" } else { SellerLabel.of(seller).name }
}

pub view Offers(home: Spot) {
  live taken = market.best_offer(session.walks, session.town.shops, focus.trade, home)
  live rows = offer_rows(home, @taken)
  live columns = [
    column("name", "Seller", sortable: false),
    column("price", "Price", sortable: false, numeric: true),
    column("walk", "Walk", sortable: false, numeric: true),
    column("total", "Total", sortable: false, numeric: true),
  ]
  live offers = data_table.table(@rows, row => row.id, @columns)

  <p>"Buys {focus.trade.goods} from {in_words(@taken.seller)}."</p>
  <data_table.Table table={@offers} label="Offers" cards={false}>
    view cell(row, field) {
      <span class.chosen={row.is_taken}>
        if field == "name" { <span class="swatch {tint(row.color)}"></span> }
        "{@offers.cell_text(row, field)}"
      </span>
    }
  </data_table.Table>
  if @offers.page_count > 1 { <data_table.Footer table={@offers}/> }
}
