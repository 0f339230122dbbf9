// An amount that varies over the dish, such as food or signal, kept in a grid of unit squares.
import shading { Vec2, vec2 }
import ./dish

// The grid is a little wider than the dish, so every square in the dish has all of its neighbors.
pub const side = 200
const half: F32 = 100

// The squares come in rows from the top. `before` is how they were until the last `spread`.
pub type Field { pub readonly amounts: List<F32>, pub readonly before: List<F32> }
  where amounts.size == side * side and before.size == side * side

// The position of a square that isn't in the grid's top or bottom row.
pub type Square = Int where side < it < side * side - side

pub fn Field.new() -> Field {
  Field { amounts: List.filled(side * side, 0.0), before: List.filled(side * side, 0.0) }
}

pub fn square_at(at: Vec2) -> Square { line_of(at.y) * side + line_of(at.x) }

fn line_of(coordinate: F32) -> Int { (coordinate + half).to_int_clamped(1, side - 2) }

fn middle_of(column: Int, row: Int) -> Vec2 { vec2(F32(column), F32(row)) + (0.5 - half) }

// A place that's just inside the wall can be in a square whose middle isn't, and no brush changes
// that square.
pub fn can_be_brushed(at: Vec2) -> Bool { dish.has(middle_of(line_of(at.x), line_of(at.y))) }

pub fn Field.at(self, square: Square) -> F32 { @amounts[square] }

pub fn Field.is_rising(self, square: Square) -> Bool { @amounts[square] > @before[square] }

pub fn Field.add(edit self, square: Square, amount: F32) { @amounts[square] += amount }

// The same field, with this much more in one square.
pub spec fn Field.plus(self, square: Square, amount: F32) -> Field {
  var more = self
  more.amounts[square] += amount
  more
}

// Points the way that the amount rises.
pub fn Field.slope(self, square: Square) -> Vec2 {
  vec2(
    (@amounts[square + 1] - @amounts[square - 1]) / 2,
    (@amounts[square + side] - @amounts[square - side]) / 2,
  )
}

// Each square shares its amount evenly with its four neighbors, and the fraction `kept` is left.
pub fn Field.spread(edit self, kept: F32) {
  swap(edit @amounts, edit @before)
  share_out(@before, edit @amounts, kept / 5)
}

fn share_out(from: [F32], edit to: [F32], share: F32) {
  for row in 1..side - 1 {
    for k in row * side + 1..row * side + side - 1 {
      sum = from[k] + from[k - 1] + from[k + 1] + from[k - side] + from[k + side]

      // Processors are very slow with the tiniest floats, so a mere trace is dropped.
      to[k] = if sum < 1e-5 { 0 } else { sum * share }
    }
  }
}

// Takes the same amount from every square, as long as it has any.
pub fn Field.fade(edit self, loss: F32) {
  for edit amount in @amounts {
    if amount > 0 { amount = max(amount - loss, 0) }
  }
}

// Changes each of the dish's squares within `reach` of a place. `change` is given the square's
// amount, and its nearness, which falls from 1 at that place to 0 at the edge of the circle.
pub fn Field.brush(edit self, center: Vec2, reach: F32, change: fn(F32, F32) -> F32) {
  for row in line_of(center.y - reach)..=line_of(center.y + reach) {
    for column in line_of(center.x - reach)..=line_of(center.x + reach) {
      middle = middle_of(column, row)
      nearness = 1 - (middle - center).length() / reach
      square = row * side + column
      if nearness > 0 and dish.has(middle) { @amounts[square] = change(@amounts[square], nearness) }
    }
  }
}
