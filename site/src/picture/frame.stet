// Which part of the side view the picture shows. It's to scale, so a meter is as long up as across.
// The picture's units are meters too, but its y is negated, since SVG's goes downward.
import ../rules/geometry { Bounds, Point }
import ../rules/meters { exact }
import ../rules/survey { Survey }

// The room that's kept under the ground for labels, in pixels.
const label_strip = 58.0

// However long the span, it can be zoomed until a pixel is this many meters, which suits a finger.
const shaping_pixel = 0.04

// The view from above has this much room at each side, which keeps its crowns out from under the
// zoom buttons, and at most this much between. They're in pixels.
const plan_margin = 46.0
const tallest_plan = 360.0

// `pixel` is the length of one pixel in meters.
pub data Frame { left: F64, bottom: F64, width: F64, height: F64, pixel: F64 }

pub fn Frame.around(survey: Survey, pixels_wide: F64) -> Frame {
  span = survey.span
  ends = span.straight_wire()
  feet = [span.point_at(0.0, 0.0), span.point_at(ends.right.x, 0.0)]
  crowns = survey.trees.flat_map(tree => tree.polygon(span))
  box = geometry.bounds(crowns + feet + [ends.left, ends.right, span.measured_point()])

  pixels_high = (pixels_wide * 0.33).clamp(240.0, 460.0).round()
  ground = min(span.ground_at(box.left), span.ground_at(box.right))
  to_fit_across = (box.right - box.left) * 1.16 / pixels_wide
  to_fit_up = (box.top + exact(survey.figures.limit) + 0.5 - ground) / (pixels_high - label_strip)
  pixel = max(to_fit_across, to_fit_up)

  Frame {
    left: (box.left + box.right - pixels_wide * pixel) / 2.0,
    bottom: ground - label_strip * pixel,
    width: pixels_wide * pixel,
    height: pixels_high * pixel,
    pixel,
  }
}

// Larger tags need a deeper strip.
pub fn Frame.for_tags(self, scale: F64) -> Frame {
  extra = label_strip * (scale - 1.0) * @pixel
  Frame { ..self, bottom: @bottom - extra, height: @height + extra }
}

// The frame for the view from above, which lines up with this one unless that would be too tall.
pub fn Frame.from_above(self, bottom: F64, top: F64) -> Frame {
  pixel = max(@pixel, (top - bottom) / tallest_plan)
  (width, margin) = (@width * pixel / @pixel, plan_margin * pixel)
  Frame {
    left: @left - (width - @width) / 2.0,
    bottom: bottom - margin,
    width,
    height: top - bottom + 2.0 * margin,
    pixel,
  }
}

pub fn Frame.most_zoom(self) -> F64 { max(8.0, @pixel / shaping_pixel) }

pub fn Frame.right(self) -> F64 { @left + @width }

pub fn Frame.top(self) -> F64 { @bottom + @height }

pub fn Frame.holds(self, box: Bounds) -> Bool {
  @left <= box.left and box.right <= @right() and @bottom <= box.bottom and box.top <= @top()
}

// The point under the pointer, for an event on the element that the frame fills.
pub fn Frame.point_at(self, event: PointerEvent) -> Point {
  Point { x: @left + @width * event.x / event.width, y: @top() - @height * event.y / event.height }
}

// A round number of meters between grid lines, which leaves them at least this many pixels apart.
pub fn Frame.grid_step(self, pixels: F64) -> Int {
  [1, 2, 5, 10, 20, 50].first_where(step => F64(step) >= pixels * @pixel) else 100
}
