// The tags that say which tree is which.
import ../rules/geometry { Bounds, Point }
import ../rules/wording
import ../state/document { Finding }
import ../state/printing
import ./frame { Frame }
import ./labels { Label, letter_width }
import ./paths
import ./pin { Pin }

// These are in pixels. A tag's size includes a little room round it.
const tag_width = 32.0
const tag_height = 21.0
const caption_height = 17.0
const row_height = 22.0
const nudge = 11.0

// Any further from its tree, and a tag would be hard to follow back.
const most_nudges = 10

// A tree's tag belongs at `home`. It may slide from there along a line of this `slope`, or go in a
// second row, which is above if `outward` is 1 and below if it's -1. A line then leads to `foot`.
pub data Post { finding: Finding, foot: Point, home: Point, slope: F64, outward: F64 }

fn caption(finding: Finding) -> Text {
  match finding.job.action {
    :refer => "Refer now"
    :hold => "On hold"
    :trim | :leave => wording.first_year(finding.job.forecast, document.dates)
  }
}

// A caption takes up the second row.
fn Post.label(self, frame: Frame, pixel: F64, has_caption: Bool) -> Label {
  letters = if has_caption { caption(@finding).size } else { 0 }
  below = if has_caption { caption_height * pixel } else { 0.0 }
  (width, height) =
    (max(tag_width, F64(letters) * letter_width) * pixel, tag_height * pixel + below)
  middle = @home.raised(-below / 2.0)
  var places = List<Point>()
  for row in 0..(if has_caption { 1 } else { 2 }) {
    for nudges in -most_nudges..=most_nudges {
      across = F64(nudges) * nudge * pixel
      up = across * @slope + F64(row) * @outward * row_height * pixel
      places.push(Point { x: middle.x + across, y: middle.y + up })
    }
  }

  boxes =
    places.sorted_by(it => it.distance_to(middle)).map(it => labels.box_round(it, width, height))
  Label {
    home: labels.box_round(middle, width, height),
    others: boxes.filter(box => frame.holds(box)),
  }
}

// The posts come most urgent first. Those get the best places, and are drawn on top. If their
// captions would crowd them, they all go without.
pub view Tags(posts: List<Post>, frame: Frame, pixel: F64, has_captions: Bool, on.choose: Int) {
  live size = pixel * printing.tag_scale
  live captions_fit = has_captions
    and labels.are_apart(labels.spread(posts.map(post => post.label(frame, @size, true))))
  live wanted = posts.map(post => post.label(frame, @size, @captions_fit))
  live boxes = labels.spread(@wanted)

  for i, post in posts key post.finding.id {
    if @boxes[i] != @wanted[i].home {
      <path
        class="leader {post.finding.job.action.name}"
        d={paths.line([post.foot, number_in(@boxes[i], @size)])}
        stroke-width={1.5 * @size}
      />
    }
  }
  for i, post in posts.reversed() key post.finding.id {
    <Pin at={number_in(@boxes[posts.size - 1 - i], @size)} pixel={@size}>
      <Tag
        finding={post.finding}
        has_caption={@captions_fit}
        on.pointerdown={on.choose(post.finding.id)}
      />
    </Pin>
  }
}

fn number_in(box: Bounds, pixel: F64) -> Point {
  Point { x: (box.left + box.right) / 2.0, y: box.top - tag_height * pixel / 2.0 }
}

view Tag(finding: Finding, has_caption: Bool, ...g) {
  <g class="tag {finding.job.action.name}" data-tree={finding.id} ...>
    <rect x="-15" y="-9.5" width="30" height="19" rx="9.5"/>
    <text class="number" y="4">{wording.tag(finding.job.tree)}</text>
    if has_caption { <text class="year" y="24.5">{caption(finding)}</text> }
  </g>
}
