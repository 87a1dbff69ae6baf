import ../rules/geometry { Point }

// Draws its children at a point, in pixels, so that labels and handles keep their size at any
// scale.
pub view Pin(at: Point, pixel: F64, children: view(), ...g) {
  <g transform="translate({at.x.to_fixed(3)} {(-at.y).to_fixed(3)}) scale({pixel})" ...>
    children()
  </g>
}
