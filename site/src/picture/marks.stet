// What the findings add to the picture: cut lines and clearances.
import ../rules/clearance { Reading }
import ../rules/geometry { Bounds, Point }
import ../rules/span { Span }
import ../rules/wording
import ../state/document { Finding }
import ../state/viewing { Measure }
import ./labels { Label }
import ./paths
import ./pin { Pin }

// The whole crown less the part that's kept, by the even-odd rule.
pub view Offcut(finding: Finding, span: Span) {
  level = finding.cut.off_the_top() else return

  if not finding.job.has_offcut() { return }

  whole = paths.shape(finding.job.tree.polygon(span))

  <path class="offcut" data-tree={finding.id} d={whole + paths.shape(level.kept)}/>
}

pub view CutLineMark(finding: Finding, pixel: F64) {
  level = finding.cut.off_the_top() else return

  if level.line.is_empty() { return }

  <g class="cut {finding.job.action.name}" data-tree={finding.id}>
    <DashedLine points={level.line} pixel={pixel}/>
  </g>
}

pub view DashedLine(points: [Point], pixel: F64) {
  <path class="halo" d={paths.line(points)} stroke-width={4.0 * pixel}/>
  <path
    class="line"
    d={paths.line(points)}
    stroke-width={2.0 * pixel}
    stroke-dasharray="{6.0 * pixel} {3.0 * pixel}"
  />
}

fn figure(reading: Reading) -> Text {
  if reading.worst is none { return "{reading.clearance} m, between conditions" }
  if reading.clearance == 0 { "Touching" } else { "{reading.clearance} m" }
}

fn named_figure(measure: Measure) -> Text {
  "{wording.tag(measure.tree)}: {figure(measure.reading)}"
}

// A figure goes near the wire's end of its line, where no crown or cut line is in its way.
fn figure_box(measure: Measure, words: Str, row: Int, pixel: F64) -> Bounds {
  (left, top) = (measure.gap.to.x + 6.0 * pixel, measure.gap.to.y - F64(7 + 18 * row) * pixel)
  Bounds {
    left,
    right: left + F64(words.size) * labels.letter_width * pixel,
    bottom: top - 16.0 * pixel,
    top,
  }
}

// A figure that would cover a smaller one moves down, and then names its tree.
pub view Dimensions(measures: List<Measure>, pixel: F64) {
  live in_order = measures.sorted_by(it => it.reading.clearance)
  live wanted = @in_order.map(it => Label {
    home: figure_box(it, figure(it.reading), 0, pixel),
    others: [1, 2, 3].map(row => figure_box(it, named_figure(it), row, pixel)),
  })

  live boxes = labels.spread(@wanted)

  for back, measure in @in_order.reversed() key measure.id {
    i = measures.size - 1 - back
    words = if @boxes[i] == @wanted[i].home {
      figure(measure.reading)
    } else {
      named_figure(measure)
    }
    <Dimension measure={measure} words={words} box={@boxes[i]} pixel={pixel}/>
  }
}

view Dimension(measure: Measure, words: Str, box: Bounds, pixel: F64) {
  gap = measure.gap

  <g class="dimension" class.inside={measure.is_inside} data-tree={measure.id}>
    <path d={paths.line([gap.from, gap.to])} stroke-width={pixel}/>
    <Pin at={gap.to} pixel={pixel}>
      <circle r="2.5"/>
      <text x="6" y={((gap.to.y - box.top) / pixel).round() + 12.0}>{words}</text>
    </Pin>
  </g>
}

pub view OffcutPattern() {
  <pattern
    id="offcut"
    width="0.36"
    height="0.36"
    patternUnits="userSpaceOnUse"
    patternTransform="rotate(45)"
  >
    <rect width="0.36" height="0.36" fill="#f6c453" opacity="0.55"/>
    <rect width="0.13" height="0.36" fill="#ffe9b0" opacity="0.75"/>
  </pattern>
}
