// Where a cell is once it has joined the others. A mound, a slug and a stalk each tell it where it
// belongs and it slides there, so one shape flows into the next.
import math { tau }
import random { Rng }
import shading { Vec2, direction }

// `rank` and `side` are random fractions, which pick the cell's place in each shape.
pub data Seat { at: Vec2, was: Vec2, rank: F32, side: F32 }

pub fn Seat.new(at: Vec2, edit rng: Rng) -> Seat {
  (rank, side) = rng.float32_pair()
  Seat { at, was: at, rank, side }
}

// Moves this fraction of the way to the goal.
pub fn Seat.slide(edit self, goal: Vec2, fraction: F32) {
  @was = @at
  @at = @at.mix(goal, fraction)
}

// Its place in a disk of radius 1 that has turned by this angle.
pub fn Seat.in_disk(self, angle: F32 = 0) -> Vec2 { direction(@side * tau + angle) * @rank.sqrt() }

// The radius of the disk that this many cells fill when they're heaped up.
pub fn heap_radius(cells: Int) -> F32 { (F32(cells) / 22).sqrt() }
