// What can be taken hold of in the picture, and what moving it does to the survey.
import ./geometry { Point }
import ./meters { Meters, exact }
import ./outline
import ./span { Span, WireHeight }
import ./survey { Survey }

// Pulling the wire anywhere brings the measured point to that place. Pulling an edge gives it a new
// corner.
pub type Grip =
  | measured_point
  | wire(at: Point)
  | end_a
  | end_b
  | tree(id: Int)
  | corner(id: Int, position: Size)
  | edge(id: Int, position: Size)

pub data Move { across: F64, up: F64 }

fn Move.of(self, point: Point) -> Point { Point { x: point.x + @across, y: point.y + @up } }

fn wire_height(height: Meters) -> WireHeight { height.clamp(1, 60) }

// The point stops where a hanging wire could be measured: clear of the poles, and under its ends.
fn measure_at(edit span: Span, point: Point) {
  along = meters.nearest(point.x).clamp(span.pole_margin(), span.length - span.pole_margin())
  straight = Point { x: exact(along), y: span.straight_wire().height_at(exact(along)) }
  highest = meters.rounded_down(span.height_of(straight))
  span.measured_along = along
  span.measured_height = wire_height(min(meters.nearest(span.height_of(point)), highest))
}

fn move_corner(edit survey: Survey, id: Int, position: Size, move: Move) {
  var tree = survey.tree(id) else return
  point = tree.polygon(survey.span).get(position) else return
  tree.outline[position] = outline.corner_near(move.of(point), survey.span)
  survey.update_tree(tree)
}

// A grip on something that has gone moves nothing.
pub fn Grip.move(self, edit survey: Survey, move: Move) {
  match self {
    :measured_point => {
      point = move.of(survey.span.measured_point())
      measure_at(edit survey.span, point)
    }
    :wire(at) => measure_at(edit survey.span, move.of(at))
    :end_a => survey.span.height_a = wire_height(survey.span.height_a + meters.nearest(move.up))
    :end_b => survey.span.height_b = wire_height(survey.span.height_b + meters.nearest(move.up))
    :tree(id) => {
      var tree = survey.tree(id) else return
      tree.outline = outline.shifted(tree.outline, meters.nearest(move.across))
      survey.update_tree(tree)
    }
    :corner(id, position) => move_corner(edit survey, id, position, move)
    :edge(id, position) => {
      var tree = survey.tree(id) else return
      tree.outline = outline.split_edge(tree.outline, position) else return
      survey.update_tree(tree)
      move_corner(edit survey, id, position + 1, move)
    }
  }
}
