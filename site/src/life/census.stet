// A count of the living cells at one moment, by strain and by stage of life.
import ../rules/fates { Cell }
import ../rules/strains { ByStrain, Strain, by_strain }
import ./amoeba { Amoeba }
import ./world { World }

pub type Stage = grazing | pulsing | streaming | crawling | fruiting | dispersing

pub type Census {
  pub readonly tick: Int = 0,
  pub readonly strains: ByStrain<Int> = by_strain(_ => 0),
  stages: [Int; 6] = [0; 6],
}

// Stalk cells have given their lives, and spores that have rotted are lost, so neither is counted.
pub fn Census.new(source: World) -> Census {
  var count = Census { tick: source.ticks }
  for cell in source.amoebas { count.add(cell.strain, stage_of(cell)) }
  for heap in source.mounds { count.add_all(heap.crew.aboard, :streaming) }
  for crawler in source.slugs { count.add_all(crawler.crew.aboard, :crawling) }
  for flier in source.spores { count.add(flier.strain, :dispersing) }
  for body in source.stalks {
    if body.rotted() < 0.5 { count.add_all(body.spores_held(), :fruiting) }
  }

  count
}

pub fn Census.empty() -> Census { Census {} }

fn stage_of(cell: Amoeba) -> Stage {
  if cell.is_streaming() { :streaming } else if cell.is_starving() { :pulsing } else { :grazing }
}

fn Census.add(edit self, strain: Strain, stage: Stage) {
  @strains.of(strain) += 1
  @stages[Int(stage)] += 1
}

fn Census.add_all(edit self, cells: [Cell], stage: Stage) {
  for cell in cells { @add(cell.strain, stage) }
}

pub fn Census.total(self) -> Int { @stages.sum() }

// A share runs from 0 to 1, and is 0 in an empty dish.
pub fn Census.share_of(self, strain: Strain) -> F64 { @share(@strains.of(strain)) }
pub fn Census.share_at(self, stage: Stage) -> F64 { @share(@stages[Int(stage)]) }
fn Census.share(self, cells: Int) -> F64 { F64(cells) / F64(max(@total(), 1)) }

// The stage that has the most cells, unless the dish is empty.
pub fn Census.main_stage(self) -> Stage? {
  if @total() == 0 { none } else { Stage.all.max_by(stage => @stages[Int(stage)]) }
}
