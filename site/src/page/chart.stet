// Two charts on one axis of time. The upper has each strain's share of the living cells. The lower
// has a pin for each slug that fruited, which is as tall as the share of its cells that served.
import ../life/census { Census }
import ../life/dish
import ../life/history { History }
import ../rules/fates
import ../rules/record { Record }
import ../rules/strains { Percent, Strain }
import ./readings

pub const width = 340.0
pub const height = 80.0
pub const numbers_at = height + 15.0
const shortest_ticks = 60 * dish.ticks_per_second

// The ticks at the left edge and the right.
data Span { from: Int, to: Int }

fn span_of(past: History) -> Span {
  from = past.counts.first()?.tick else 0
  next_count = (past.counts.last()?.tick else 0) + history.ticks_between_counts
  Span { from, to: max(next_count, from + shortest_ticks) }
}

fn Span.x(self, tick: Int) -> F64 { F64(tick - @from) / F64(@to - @from) * width }

// The outline of the area under a strain's band. Cheats are at the bottom, where their rise is
// easiest to read, so each band covers the lower part of the one before.
fn band(past: History, strain: Strain) -> Text {
  span = span_of(past)
  var points = "0,{height}", right = 0.0, y = height
  for count in past.counts {
    y = (1.0 - stacked_share(count, strain)) * height
    right = span.x(count.tick + history.ticks_between_counts)
    points.add(" {span.x(count.tick).to_fixed(1)},{y.to_fixed(1)}")
  }

  "{points} {right.to_fixed(1)},{y.to_fixed(1)} {right.to_fixed(1)},{height}"
}

fn stacked_share(count: Census, strain: Strain) -> F64 {
  var sum = 0.0
  for other in Strain.all[Int(strain)..] { sum += count.share_of(other) }
  sum
}

// The tallest pin leaves room for its head.
const headroom = 3.0

fn pin_top(service: Percent) -> F64 { level(service, headroom) }

// `top` is where 100% is.
fn level(percent: Percent, top: F64) -> F64 { height - F64(percent) / 100.0 * (height - top) }

// The number of each generation that began within the span, and how far across that was.
fn beginnings(kept: Record, span: Span) -> List<(Int, F64)> {
  var found = List<(Int, F64)>()
  for k, one in kept.generations() {
    if one.began >= span.from { found.push((k + 1, span.x(one.began))) }
  }

  found
}

// A chart with a percent scale on its left, and room for the numbers of generations beneath it.
pub view Plot(label: Str, children: view(), top: F64 = 0.0) {
  <svg
    class="chart"
    viewBox="-32 -4 {width + 32.0} {numbers_at + 5.0}"
    role="img"
    aria-label={label}
  >
    <rect class="ground" width={width} height={height}/>
    <text x="-18" y={numbers_at}>"Gen"</text>
    children()
    for percent in [Percent(0), 25, 50, 75, 100] {
      y = level(percent, top)
      <g class="scale">
        <line x1="-2" x2={width} y1={y} y2={y}/>
        <text x="-4" y={y}>"{percent}%"</text>
      </g>
    }
  </svg>
}

// A harvested generation can be too short for its number, which would run into the next one's.
const number_width = 14.0

view Beginnings() {
  live marks = beginnings(readings.record, span_of(readings.past))

  for (number, x) in @marks key number {
    has_room = not @marks.any(((later, at)) => later > number and at - x < number_width)
    <g class="beginning">
      // It's rounded as the bands are, so that a step in them is on the line.
      <line x1={x.to_fixed(1)} x2={x.to_fixed(1)} y1="0" y2={height + 4.0}/>
      if has_room { <text x={x} y={numbers_at}>"{number}"</text> }
    </g>
  }
}

pub view Shares() {
  <section>
    <h2>"Share of the living"</h2>
    <Plot label="Each strain's share over time">
      for strain in Strain.all {
        <polygon class="strain-{strain.name}" points={band(readings.past, strain)}/>
      }
      <Beginnings/>
    </Plot>
    <ul class="legend shares">
      for strain in Strain.all {
        percent = (readings.living.share_of(strain) * 100.0).to_fixed(0)
        <li class="strain-{strain.name}">"{strain.label} {percent}%"</li>
      }
    </ul>
  </section>
}

pub view Stalks() {
  live span = span_of(readings.past)
  live stood = readings.past.fruitings.count(one => one.stood)
  live minutes = F64(@span.to - @span.from) / F64(shortest_ticks)

  <section>
    <h2>"Share that served in each stalk"</h2>
    <Plot label="Service in each stalk over time" top={headroom}>
      limit = pin_top(fates.least_service)
      <rect class="too-few" x="0" y={limit} width={width} height={height - limit}/>
      for k, one in readings.past.fruitings key k {
        <g class={if one.stood { "stood" } else { "buckled" }}>
          <line
            x1={@span.x(one.tick)}
            x2={@span.x(one.tick)}
            y1={height}
            y2={pin_top(one.service)}
          />
          <circle cx={@span.x(one.tick)} cy={pin_top(one.service)} r="2"/>
        </g>
      }
      <Beginnings/>
    </Plot>
    <ul class="legend outcomes">
      <li class="stood">"{@stood} stood"</li>
      <li class="buckled">
        "{readings.past.fruitings.size - @stood} buckled, under {fates.least_service}%"
      </li>
      <li class="muted">"Last {@minutes.to_fixed(0)} min"</li>
    </ul>
  </section>
}
