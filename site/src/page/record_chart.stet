// Each strain's share of the founders and of the survivors, with a bar for each generation.
import ../rules/strains { ByStrain, Strain }
import ./chart { Plot, height, numbers_at, width }
import ./readings

const fewest_slots = 5
const most_numbers = 15

// One strain's part of a bar. `share` runs from 0 to 1.
data Block { strain: Strain, top: F64, share: F64 }

// Cheats are at the bottom, as they are among the living. Where there are no cells, there's no bar.
fn blocks_of(counts: ByStrain<Int>) -> List<Block> {
  total = counts.values.sum()
  var blocks = List<Block>(), above = 0
  for strain in Strain.all {
    count = counts.of(strain)
    if count == 0 { continue }
    blocks.push(Block {
      strain,
      top: F64(above) / F64(total) * height,
      share: F64(count) / F64(total),
    })

    above += count
  }

  blocks
}

pub view RecordCharts() {
  live generations = readings.record.generations()

  <ul class="legend">
    for strain in Strain.all { <li class="strain-{strain.name}">{strain.label}</li> }
  </ul>
  <Bars of="founders" counts={@generations.map(one => some(one.founders))}/>
  <Bars of="survivors" counts={@generations.map(one => one.survivors)}/>
}

// `counts` has none for a generation that has yet to be counted.
view Bars(of: Literal, counts: List<ByStrain<Int>?>) {
  live slots = max(counts.size, readings.record.plan.generations else fewest_slots)
  live slot = width / F64(@slots)

  <div class={of}>
    <h3>"Share of the {of}"</h3>
    <Plot label="Each strain's share of the {of}, by generation">
      for k, counted in counts key k {
        (left, across) = ((F64(k) + 0.1) * @slot, 0.8 * @slot)
        if counted is some(cells) {
          for block in blocks_of(cells) key block.strain {
            <rect
              class="bar strain-{block.strain.name}"
              x={left}
              y={block.top}
              width={across}
              height={block.share * height}
            >
              <title>
                "Generation {k + 1}: {block.strain.label} {(block.share * 100.0).to_fixed(0)}%"
              </title>
            </rect>
          }
        } else {
          <rect class="unfinished" x={left} width={across} height={height}/>
        }
        if k % @slots.ceil_div(most_numbers) == 0 {
          <text class="number" x={left + across / 2.0} y={numbers_at}>"{k + 1}"</text>
        }
      }
    </Plot>
  </div>
}
