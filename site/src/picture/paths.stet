// The text of SVG paths, to the millimeter.
import ../rules/geometry { Point }

pub fn line(points: [Point]) -> Text {
  if points.is_empty() { return "" }
  "M" + points.map(point => "{point.x.to_fixed(3)} {(-point.y).to_fixed(3)}").join("L")
}

pub fn shape(points: [Point]) -> Text {
  if points.is_empty() { "" } else { line(points) + "Z" }
}

pub fn shapes(polygons: [List<Point>]) -> Text { polygons.map(polygon => shape(polygon)).join("") }

expect shape([Point { x: 1.0, y: 2.0 }, Point { x: 3.5, y: -4.0 }]) == "M1.000 -2.000L3.500 4.000Z"
