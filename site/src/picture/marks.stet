// What the findings add to the picture: cut lines, clearances, and a tag under each tree.
import ../rules/geometry { Point }
import ../rules/span { Span }
import ../rules/wording
import ../state/document { Finding }
import ../state/viewing { Measure }
import ./paths
import ./pin { Pin }

// The whole crown less the part that's kept, by the even-odd rule.
pub view Offcut(finding: Finding, span: Span) {
  if finding.job.action == :leave or finding.cut.side is not none { return }

  whole = paths.shape(finding.job.tree.polygon(span))

  <path class="offcut" data-tree={finding.id} d={whole + paths.shape(finding.cut.kept)}/>
}

// A side cut faces the viewer, so it has no line here.
pub view CutLine(finding: Finding, pixel: F64) {
  line = finding.cut.line

  if line.is_empty() or finding.cut.side is not none { return }

  <g class="cut {finding.job.action.name}" data-tree={finding.id}>
    <path class="halo" d={paths.line(line)} stroke-width={4.0 * pixel}/>
    <path
      class="line"
      d={paths.line(line)}
      stroke-width={2.0 * pixel}
      stroke-dasharray="{6.0 * pixel} {3.0 * pixel}"
    />
  </g>
}

// The figure goes near the wire's end of the line, where no crown or cut line is in its way.
pub view Dimension(measure: Measure, pixel: F64) {
  (gap, reading) = (measure.gap, measure.reading)

  <g class="dimension" class.inside={measure.is_inside} data-tree={measure.id}>
    <path d={paths.line([gap.from, gap.to])} stroke-width={pixel}/>
    <Pin at={gap.to} pixel={pixel}>
      <circle r="2.5"/>
      <text x="6" y="19">
        if reading.worst is none {
          "{reading.clearance} m, between conditions"
        } else if reading.clearance == 0 {
          "Touching"
        } else {
          "{reading.clearance} m"
        }
      </text>
    </Pin>
  </g>
}

// `is_brief` leaves out the year, for a picture that's too small to hold it.
pub view Tag(finding: Finding, span: Span, pixel: F64, is_brief: Bool, ...g) {
  box = geometry.bounds(finding.job.tree.polygon(span))

  <Pin at={span.point_at((box.left + box.right) / 2.0, 0.0)} pixel={pixel}>
    <g class="tag {finding.job.action.name}" data-tree={finding.id} ...>
      <rect x="-15" y="11" width="30" height="19" rx="9.5"/>
      <text class="number" y="24.5">{wording.tag(finding.job.tree)}</text>
      if not is_brief {
        <text class="year" y="45">
          if finding.job.action == :refer {
            "Refer now"
          } else {
            {wording.first_year(finding.job.forecast, document.dates)}
          }
        </text>
      }
    </g>
  </Pin>
}

pub view OffcutPattern() {
  <pattern
    id="offcut"
    width="0.36"
    height="0.36"
    patternUnits="userSpaceOnUse"
    patternTransform="rotate(45)"
  >
    <rect width="0.36" height="0.36" fill="#f6c453" opacity="0.55"/>
    <rect width="0.13" height="0.36" fill="#ffe9b0" opacity="0.75"/>
  </pattern>
}
