// How a seller appears in the tables.
import ../market { Seller }
import ../names
import ../session

// `id` tells the rows apart. The pedlar has no color.
pub data SellerLabel { id: Text, name: Text, color: Int? }

pub fn SellerLabel.of(seller: Seller) -> SellerLabel {
  :shop(spot) = seller else return SellerLabel { id: "pedlar", name: "Pedlar", color: none }
  shop = session.town.shops[spot]
  SellerLabel { id: "{spot}", name: names.keeper(shop), color: shop.color }
}
