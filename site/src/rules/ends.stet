// A line that's drawn by hand, which is held at two places and described by its height at each.
import ./line { Line, Point, scaled_miss }

pub const left_x = 20
pub const right_x = 180
pub const max_height = 160

pub type Height = Int where 0 <= it <= max_height
pub data Ends { left: Height, right: Height }

pub fn Ends.left_point(self) -> Point { Point { x: left_x, y: @left } }
pub fn Ends.right_point(self) -> Point { Point { x: right_x, y: @right } }
pub fn Ends.middle(self) -> Point { Point { x: (left_x + right_x) / 2, y: (@left + @right) / 2 } }

pub fn Ends.line(self) -> Line {
  claim scaled_miss(result, @left_point()) == 0 and scaled_miss(result, @right_point()) == 0

  Line.through(@left_point(), @right_point())
}

// Raises or lowers the whole line, until one of its ends reaches the edge of the chart.
pub fn Ends.lifted(self, amount: Int) -> Ends {
  claim result.right - result.left == @right - @left

  // It goes the way that was asked and no further, and only an edge stops it short.
  spec moved = result.left - @left
  claim min(amount, 0) <= moved <= max(amount, 0)
  claim if moved < amount { max(result.left, result.right) == max_height }
  claim if moved > amount { min(result.left, result.right) == 0 }

  allowed = amount.clamp(-min(@left, @right), max_height - max(@left, @right))
  Ends { left: @left + allowed, right: @right + allowed }
}

expect Ends { left: 30, right: 100 }.lifted(-50) == Ends { left: 0, right: 70 }
