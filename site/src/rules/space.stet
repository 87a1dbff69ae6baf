// Geometry in three dimensions. x and y are the side view's, and z is across the line.
import ./geometry { Gap, Point, Segment }

pub data Spot { x: F64, y: F64, z: F64 }

pub fn Spot.side_view(self) -> Point { Point { x: @x, y: @y } }

pub fn Spot.toward(self, other: Spot, share: F64) -> Spot {
  Spot {
    x: @x + (other.x - @x) * share,
    y: @y + (other.y - @y) * share,
    z: @z + (other.z - @z) * share,
  }
}

pub fn Spot.dot(self, other: Spot) -> F64 { @x * other.x + @y * other.y + @z * other.z }

fn Spot.less(self, other: Spot) -> Spot {
  Spot { x: @x - other.x, y: @y - other.y, z: @z - other.z }
}

pub fn at(point: Point, z: F64) -> Spot { Spot { x: point.x, y: point.y, z } }

// The share of a step that comes nearest to a target, when both start at the same place.
fn share_toward(step: Spot, target: Spot) -> F64 {
  length_squared = step.dot(step)
  if length_squared == 0.0 { 0.0 } else { (step.dot(target) / length_squared).clamp(0.0, 1.0) }
}

// The shortest way from an edge at z = 0 to the straight stretch between two spots.
pub fn gap(edge: Segment, start: Spot, end: Spot) -> Gap {
  (first, last) = (at(edge.from, 0.0), at(edge.to, 0.0))
  (side, stretch, apart) = (last.less(first), end.less(start), start.less(first))

  // This starts where the two lines are nearest, and then allows for the ends of each in turn.
  both = side.dot(stretch)
  skew = side.dot(side) * stretch.dot(stretch) - both * both
  lean = side.dot(apart) * stretch.dot(stretch) - stretch.dot(apart) * both
  guess = if skew > 0.0 { first.toward(last, (lean / skew).clamp(0.0, 1.0)) } else { first }
  to = start.toward(end, share_toward(stretch, guess.less(start)))
  from = first.toward(last, share_toward(side, to.less(first)))
  way = to.less(from)
  Gap { from: from.side_view(), to: to.side_view(), length: way.dot(way).sqrt() }
}
