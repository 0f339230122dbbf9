// Where a cell is once it has joined the others. A mound, a slug and a stalk each tell it where it
// belongs and it slides there, so one shape flows into the next.
import math { tau }
import shading { Vec2, direction, fract }

// `rank` and `side` are fractions that pick the cell's place in each shape.
pub data Seat { at: Vec2, was: Vec2, rank: F32, side: F32 }

// These two strides spread any number of seats evenly, where random ones would leave lumps.
pub fn Seat.new(at: Vec2, number: Int) -> Seat {
  Seat { at, was: at, rank: fract(F32(number) * 0.7548777), side: fract(F32(number) * 0.5698403) }
}

// Moves this fraction of the way to the goal.
pub fn Seat.slide(edit self, goal: Vec2, fraction: F32) {
  @was = @at
  @at = @at.mix(goal, fraction)
}

// Its place in a disk of radius 1 that has turned by this angle.
pub fn Seat.in_disk(self, angle: F32 = 0) -> Vec2 { direction(@side * tau + angle) * @rank.sqrt() }

// The radius of the disk that this many cells fill when they're heaped up.
pub fn heap_radius(cells: Int) -> F32 { (F32(cells) / 22).sqrt() }
