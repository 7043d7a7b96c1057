// A child's measured and projected heights, drawn over the bands of clothes sizes.
import ../rules/family { Child }
import ../rules/growth { Growth, Height }
import ../rules/months { Month, Span, month_in_year, month_of, year_of }
import ../rules/sizes { all_sizes, tallest_for }
import ../words

const gutter = 62.0
const width = 420.0
const height = 280.0
const months_back = 30
const months_ahead = 36
const band_height = 60

// What the chart covers, in months and in millimeters.
data Frame { months: Span, lowest: Int, highest: Int }

fn Frame.x(self, month: Month, day: Int = 15) -> F64 {
  (F64(month - @months.first) + F64(day) / 31.0) * width / F64(@months.length())
}

fn Frame.y(self, millimeters: Int) -> F64 {
  height * F64(@highest - millimeters.clamp(@lowest, @highest)) / F64(@highest - @lowest)
}

fn Frame.point(self, measured: Height) -> (F64, F64) {
  (@x(month_of(measured.on), day: measured.on.day), @y(measured.millimeters))
}

// Returns the projection from the latest measurement onward.
fn projection(growth: Growth, months: Span) -> List<(Month, Int)> {
  start = growth.latest.map(latest => month_of(latest.on) + 1) else months.first
  var points = List<(Month, Int)>()
  for month in max(start, months.first)..=months.last {
    if growth.height_in(month) is some(millimeters) { points.push((month, millimeters)) }
  }

  points
}

fn polyline(points: [(F64, F64)]) -> Text {
  points.map(((x, y)) => "{x.to_fixed(1)},{y.to_fixed(1)}").join(" ")
}

pub view GrowthChart(child: Child, now: Month) {
  growth = child.growth()
  first = max(growth.first_month(), now - months_back)
  months = Span { first, last: max(first, now) + months_ahead }
  measured = child.heights.filter(it => months.has(month_of(it.on)))
  projected = projection(growth, months)
  heights =
    measured.map(it => Int(it.millimeters)) + projected.map(((_, millimeters)) => millimeters)
  frame = Frame {
    months,
    lowest: (heights.min() else return) - 30,
    highest: (heights.max() else return) + 30,
  }

  dots = measured.map(it => frame.point(it))
  ahead = projected.map(((month, millimeters)) => (frame.x(month), frame.y(millimeters)))

  <svg
    class="growth"
    viewBox="{-gutter} 0 {gutter + width} {height + 22.0}"
    role="img"
    aria-label="{child.name}’s height, as measured and projected"
  >
    <Grid frame={frame} now={now}/>
    <polyline class="measured" points={polyline(dots)}/>
    <polyline class="projected" points={polyline(dots[max(0, dots.size - 1)..] + ahead)}/>
    for i, (x, y) in dots key i {
      <circle cx={x} cy={y} r="4.5" data-tip={words.centimeters(measured[i].millimeters)}/>
    }
  </svg>
}

view Grid(frame: Frame, now: Month) {
  for i, size in all_sizes key i {
    (top, bottom) = (frame.y(tallest_for(size)), frame.y(tallest_for(size) - band_height))
    if i % 2 == 0 { <rect y={top} width={width} height={bottom - top}/> }
    if bottom - top > 14.0 {
      <text class="size" x={-gutter} y={(top + bottom) / 2.0 + 4.0}>"Size {size}"</text>
    }
  }
  for month in frame.months.first + 3..=frame.months.last - 2 if month_in_year(month) == 1 {
    x = frame.x(month, day: 0)
    <line x1={x} x2={x} y1={height} y2={height + 5.0}/>
    <text x={x} y={height + 18.0} text-anchor="middle">"{year_of(month)}"</text>
  }
  if frame.months.has(now) {
    <line class="now" x1={frame.x(now)} x2={frame.x(now)} y2={height}/>
    <text x={frame.x(now) + 5.0} y={height - 6.0}>"Now"</text>
  }
}
