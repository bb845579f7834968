// The trades, from the commonest to the rarest.
import json { Json }

// Prices are whole coins, and nothing is given away.
pub type Price = Int where 1 <= it <= 99

// The pedlar sells everything at the door, so a shop has to match his price with the walk counted
// in. What makes a trade rare is its rent, which is due every day.
pub table Trade | title: Str        | goods: Str   | pedlar_price: Price | rent: Int {
  baker         | "Baker"           | "bread"      | 14                  | 30
  barber        | "Barber"          | "haircuts"   | 15                  | 90
  stickers      | "Sticker seller"  | "stickers"   | 16                  | 150
  florist       | "Florist"         | "flowers"    | 17                  | 210
  books         | "Bookseller"      | "books"      | 18                  | 280
  lutes         | "Lute maker"      | "lutes"      | 20                  | 370
  clocks        | "Clockmaker"      | "clocks"     | 22                  | 480
  telescopes    | "Telescope maker" | "telescopes" | 24                  | 600
}

pub Trade is Json

// The title as it's written in the middle of a sentence.
pub fn Trade.noun(self) -> Text { @title.lower_ascii() }
