// A month of one trade's prices, with a line for each shop.
import ../price_log { Line, Point, days_kept }
import ../trade { Trade }

const left = 24
const day_width = 9
const right = left + (days_kept - 1) * day_width
const top = 8
const bottom = 78

// Until there's a month to show, the lines grow from the left.
fn first_day(today: Int) -> Int { max(1, today - days_kept + 1) }

fn x(point: Point, today: Int) -> Int { left + (point.day - first_day(today)) * day_width }

// No shop asks more than the pedlar, so his price is the top of the scale.
fn y(point: Point, trade: Trade) -> Int {
  bottom - (bottom - top) * point.price / trade.pedlar_price
}

pub view PriceChart(trade: Trade, lines: List<Line>, today: Int) {
  <svg
    class="chart"
    viewBox="0 0 {right + 6} {bottom + 16}"
    role="img"
    aria-label="Recent prices of {trade.goods}"
  >
    <path class="pedlar" d="M{left} {top}H{right}"/>
    <path class="axis" d="M{left} {bottom}H{right}"/>
    <text class="end" x={left - 6} y={top + 4}>"{trade.pedlar_price}"</text>
    <text class="end" x={left - 6} y={bottom + 4}>"0"</text>
    <text x={left} y={bottom + 14}>"Day {first_day(today)}"</text>
    <text class="middle" x={(left + right) / 2} y={bottom + 14}>"Prices"</text>
    <text class="end" x={right} y={bottom + 14}>"Day {first_day(today) + days_kept - 1}"</text>
    for line in lines key line.shop.opened_on { <Trace line={line} today={today}/> }
  </svg>
}

// A line ends in a dot, or in a cross if its shop has closed.
view Trace(line: Line, today: Int) {
  last = line.points.last() else return
  (end_x, end_y) = (x(last, today), y(last, line.shop.trade))

  <g class="trace tint-{line.shop.color}">
    <polyline
      points={line.points.map(point => "{x(point, today)},{y(point, line.shop.trade)}").join(" ")}
    />
    if last.day == today {
      <circle cx={end_x} cy={end_y} r="3"/>
    } else {
      <path class="closed" d="M{end_x - 3} {end_y - 3}l6 6m0 -6l-6 6"/>
    }
  </g>
}
