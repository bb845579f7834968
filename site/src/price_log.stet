// Each shop's recent prices, which outlast the shop for as long as the chart reaches back.
import json { Json }
import ./market { Shop }
import ./town { Town }
import ./trade { Price, Trade }

pub const days_kept = 30

pub data Point { day: Int, price: Price }
pub Point is Json
pub data Line { shop: Shop, points: List<Point> }
pub Line is Json

pub type PriceLog { lines: List<Line> = [] }
pub PriceLog is Json

pub fn PriceLog.new() -> PriceLog { PriceLog {} }

pub fn PriceLog.lines_of(self, trade: Trade) -> List<Line> {
  @lines.filter(line => line.shop.trade == trade)
}

// Call this once a day.
pub fn PriceLog.record(edit self, town: Town) {
  for _, shop in town.shops {
    point = Point { day: town.day, price: shop.price }
    if @lines.find_where(line => line.shop.opened_on == shop.opened_on) is some(index) {
      @lines[index].points.push(point)
    } else {
      @lines.push(Line { shop, points: [point] })
    }
  }

  for edit line in @lines {
    line.points.retain(point => point.day > town.day - days_kept)
  }

  @lines.retain(line => not line.points.is_empty())
}
