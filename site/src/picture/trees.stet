// The trees, as they were outlined and as they'll grow.
import ../rules/geometry { Point }
import ../rules/span { Span }
import ../rules/tree { Crown }
import ../state/viewing { Figure }
import ./paths

// This draws the very pieces that clearance is measured from, with their padding as a stroke.
pub view CrownShape(crown: Crown, ...g) {
  <g stroke-width={2.0 * crown.padding} stroke-linejoin="round" ...>
    <path class="piece" d={paths.shape(crown.pieces[0])}/>
    <path class="piece" d={paths.shapes(crown.pieces[1..])}/>
  </g>
}

// A trunk that tapers into the crown, and a few limbs that reach toward its corners.
view Trunk(polygon: [Point], span: Span) {
  box = geometry.bounds(polygon)
  heart = Point { x: (box.left + box.right) / 2.0, y: (box.bottom + box.top) / 2.0 }
  foot = span.point_at(heart.x, -0.1)
  girth = (0.1 + (box.right - box.left) * 0.025).clamp(0.1, 0.45)
  fork = Point { ..heart, y: box.bottom }
  upper = polygon.filter(corner => corner.y > fork.toward(heart, 0.7).y)
  limbs = upper.chunks(max(upper.size.ceil_div(4), 1)).map(group => {
    paths.line([fork.toward(heart, 0.3), heart.toward(group[group.size / 2], 0.6)])
  })

  sides = [Point { ..foot, x: foot.x - girth }, heart, Point { ..foot, x: foot.x + girth }]

  <path class="trunk" d={paths.shape(sides)}/>
  <path class="limbs" d={limbs.join("")} stroke-width={girth * 0.3}/>
}

pub view TreeFigure(figure: Figure, span: Span, ...g) {
  if figure.polygon.is_empty() { return }

  <g class="tree shade-{figure.id.floor_mod(3)}" data-tree={figure.id} ...>
    <CrownShape class="growth" crown={figure.crown}/>
    <path class="crown" d={paths.shape(figure.polygon)}/>
    <path class="leaves" d={paths.shape(figure.polygon)}/>
    <Trunk polygon={figure.polygon} span={span}/>
  </g>
}

pub view LeafPattern() {
  <pattern
    id="leaves"
    width="1.3"
    height="1.1"
    patternUnits="userSpaceOnUse"
    patternTransform="rotate(-18)"
  >
    <ellipse cx="0.3" cy="0.25" rx="0.24" ry="0.13" fill="white" opacity="0.13"/>
    <ellipse cx="0.95" cy="0.8" rx="0.24" ry="0.13" fill="black" opacity="0.1"/>
  </pattern>
}
