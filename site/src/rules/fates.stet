// What becomes of the cells that join a slug. Other modules can't build or write a Crew or an
// Outcome, so no cell can be lost or counted twice, whatever they do.
import ./strains { Percent, Strain }

// Each cell draws its own reluctance at random, so a strain's willingness is the share that serve.
pub type Reluctance = Int where 0 <= it < 100

// `number` is the cell's place in the order of joining, which tells it from its twins.
pub data Cell { number: Size, strain: Strain, will_serve: Bool }

pub spec fn number_of(strain: Strain, cells: [Cell]) -> Int {
  cells.count(cell => cell.strain == strain)
}

// The cells of one slug. Each that has joined is either still aboard or was left on the trail.
pub type Crew {
  pub readonly joined: List<Cell> = [],
  pub readonly aboard: List<Cell> = [],
  pub readonly trail: List<Cell> = [],
}
  claim every cell in @joined { cell.number < @joined.size and @joined.count_of(cell) == 1 }
  claim is_permutation(@joined, @aboard + @trail)

pub fn Crew.new() -> Crew { Crew {} }

pub fn Crew.join(edit self, strain: Strain, willingness: Percent, reluctance: Reluctance) {
  spec newcomer = Cell { number: old @joined.size, strain, will_serve: reluctance < willingness }
  claim @joined == old @joined + [newcomer] and @aboard == old @aboard + [newcomer]

  cell = Cell { number: @joined.size, strain, will_serve: reluctance < willingness }
  @joined.push(cell)
  @aboard.push(cell)
}

// Leaves the cell at this position of `aboard` on the trail, and returns it.
pub fn Crew.leave(edit self, position: Size) -> Cell {
  require position < @aboard.size
  claim result == (old @aboard)[position]
  claim @joined == old @joined and @trail == old @trail + [result]

  cell = @aboard.remove(position)
  @trail.push(cell)
  cell
}

// Every cell that joined is exactly one stalk cell or one spore, unless it was left on the trail.
// And there are no others, so nothing is made from a cell that never joined.
pub type Outcome {
  pub readonly joined: List<Cell>,
  pub readonly trail: List<Cell>,
  pub readonly stalk: List<Cell>,
  pub readonly spores: List<Cell>,
}
  claim every cell in @joined {
    @stalk.count_of(cell) + @spores.count_of(cell) + @trail.count_of(cell) == 1
  }
  claim is_permutation(@joined, @stalk + @spores + @trail)

pub spec type Fate = stalk | spore | trail

pub spec fn Outcome.total(self, strain: Strain, fate: Fate) -> Int {
  match fate {
    :stalk => number_of(strain, @stalk)
    :spore => number_of(strain, @spores)
    :trail => number_of(strain, @trail)
  }
}

// Settles the fate of each cell that's still aboard.
pub fn Crew.fruit(take self) -> Outcome {
  claim result.joined == @joined and result.trail == @trail
  claim every cell in result.stalk { cell.will_serve }
  claim every cell in result.spores { not cell.will_serve }

  stalk = @aboard.filter(cell => cell.will_serve)
  spores = @aboard.filter(cell => not cell.will_serve)
  Outcome { joined: @joined, trail: @trail, stalk, spores }
}

// A stalk buckles unless at least this percent of the cells that fruited serve in it.
pub const least_service = 25

pub fn Outcome.can_stand(self) -> Bool {
  claim result == (@stalk.size > 0 and @stalk.size * 100 >= (@joined.size - @trail.size) * 25)

  // Spores never get to leave at nobody's cost.
  claim if result { @spores.size <= 3 * @stalk.size }

  @service() >= least_service
}

// The percent of the cells that fruited which serve in the stalk, rounded down.
pub fn Outcome.service(self) -> Percent {
  if @stalk.is_empty() { return 0 }
  @stalk.size * 100 / (@stalk.size + @spores.size)
}
