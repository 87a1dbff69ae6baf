// A crown as it's drawn from above, where it's as deep as its outline is wide.
import ../rules/geometry { Point }
import ../rules/meters { exact }
import ../rules/outline
import ../rules/tree { Tree }

// `near` and `trunk` are distances from the still wire. `outward` is 1 on the left, and -1 on the
// right.
pub data Footprint { left: F64, right: F64, near: F64, trunk: F64, outward: F64 }

pub fn Footprint.new(tree: Tree) -> Footprint {
  extent = outline.extent(tree.outline)
  Footprint {
    left: exact(extent.left),
    right: exact(extent.right),
    near: exact(tree.aside),
    trunk: if tree.aside == 0 { 0.0 } else { exact(tree.aside) + exact(extent.width()) / 2.0 },
    outward: if tree.side == :left { 1.0 } else { -1.0 },
  }
}

pub fn Footprint.is_in_line(self) -> Bool { @near == 0.0 }

pub fn Footprint.middle(self) -> F64 { (@left + @right) / 2.0 }

pub fn Footprint.at(self, x: F64, out: F64) -> Point { Point { x, y: out * @outward } }

pub fn Footprint.across_at(self, out: F64) -> List<Point> { [@at(@left, out), @at(@right, out)] }

// A crown in line with the wire is round. Any other is square toward the wire, since all of its
// outline is taken to be that near.
pub fn Footprint.shape(self) -> List<Point> {
  radius = (@right - @left) / 2.0
  arc = List.filled_by(if @is_in_line() { 24 } else { 13 }, i => {
    angle = F64(i * 15).to_radians()
    @at(@middle() + radius * angle.cos(), @trunk + radius * angle.sin())
  })

  if @is_in_line() { arc } else { arc + @across_at(@near) }
}
