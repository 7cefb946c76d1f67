// Draws each target as a dashed line through the rows, and labels it below the last of them, where
// it can't cover a peak.
import markup
import ./axis { Axis }
import ./layout { letter_width, plot_top, px }
import ./notebook { Target }
import ./palette { Palette }
import ./placing { Area, Space }
import ./shapes { label, text_at }

const lane_height = 16.0

// A label keeps this far from its line, and from the next label.
const padding = 5.0

pub type Placed { target: Target, x: F64, area: Area }

fn words(target: Target) -> Text { "M{target.mode} target {target.hertz.to_fixed(1)}" }

// Gives each target in the band the highest free place beside its line. Returns them, and the
// height at which the labels end.
pub fn place(targets: [Target], axis: Axis, top: F64) -> (List<Placed>, F64) {
  shown = targets.filter(target => axis.band.has(target.hertz))
  bounds = Area { left: axis.left, top, right: axis.right, bottom: F64.infinity() }
  var space = Space { bounds, taken: [] }, placed = List<Placed>(), bottom = top
  for target in shown.sorted_by(each => (each.hertz, each.mode)) {
    x = axis.x(target.hertz)
    width = letter_width * F64(words(target).size + 1) + 2.0 * padding
    lanes = List.filled_by(shown.size, lane => top + lane_height * F64(lane))
    choices = lanes.flat_map(y => [
      Area { left: x - width, top: y, right: x, bottom: y + lane_height },
      Area { left: x, top: y, right: x + width, bottom: y + lane_height },
    ])

    area = space.take_first(choices) else panic("each target could have a lane to itself")
    placed.push(Placed { target, x, area })
    bottom = max(bottom, area.bottom)
  }

  (placed, bottom)
}

// The dashes aren't in style.html, which would change the charts that have no targets.
fn draw_line(placed: Placed, hue: Int) -> Html {
  x = px(placed.x)
  """
    <g class="hue{hue}"><line class="target" x1="{x}" y1="{plot_top}" x2="{x}" y2="{px(placed.area.bottom)}" stroke="currentColor" stroke-width="1.3" stroke-dasharray="7 4"/></g>

    """
}

fn draw_label(placed: Placed, hue: Int) -> Html {
  (x, side) = if placed.area.left < placed.x {
    (placed.x - padding, "end")
  } else {
    (placed.x + padding, "start")
  }

  label(side, hue, [text_at(x, placed.area.top + 10.0, "reading", words(placed.target))])
}

// The labels go over all of the lines.
pub fn draw(targets: [Placed], colors: Palette) -> Html {
  lines = targets.map(placed => draw_line(placed, colors.mode_hue(placed.target.mode)))
  labels = targets.map(placed => draw_label(placed, colors.mode_hue(placed.target.mode)))
  "{lines}{labels}"
}
