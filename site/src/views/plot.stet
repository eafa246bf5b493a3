// The pieces that the page's plots share.
import ../drawing/axis { Axis }
import ../drawing/ink { color_of }
import ../rules/envelope { Envelope }
import ../rules/plan { Group }
import ../rules/units { Level }

// Draws labeled axes around its children, which fill the box between them.
pub view Plot(across: Axis, across_unit: Str, up: Axis, up_unit: Str, rows: Int, children: view()) {
  <div class="plot">
    <div class="area">
      children()
      <div class="axes" aria-hidden="true">
        for tick in up.ticks(rows) {
          <span class="up" style.top="{100.0 * up.from_top(tick.value)}%">
            <span>{tick.label}</span>
          </span>
        }
        for place, tick in across.ticks(8) {
          <span class="across" style.left="{100.0 * across.from_left(tick.value)}%">
            if place == 0 { "{tick.label} {across_unit}" } else { {tick.label} }
          </span>
        }
        <span class="unit">{up_unit}</span>
      </div>
    </div>
  </div>
}

// A drawing whose coordinates are samples across, and negated levels down.
pub view Waveforms(sample_count: Int, levels: Axis, children: view()) {
  <svg
    viewBox="0 {-levels.high} {sample_count - 1} {levels.span()}"
    preserveAspectRatio="none"
    aria-hidden="true"
  >
    children()
  </svg>
}

pub fn points(levels: [Level]) -> List<Text> {
  List.filled_by(levels.size, sample => "{sample},{-levels[sample]}")
}

pub view Band(envelope: Envelope, group: Group, is_faint: Bool = false) {
  live upper = points(envelope.curve(:upper))
  live lower = points(envelope.curve(:lower))
  live color = color_of(group)

  <g
    class="band"
    class.faint={is_faint}
    style.color="rgb({@color.red} {@color.green} {@color.blue})"
  >
    <polygon points={(@upper + @lower.reversed()).join(" ")}/>
    <polyline class="upper" points={@upper.join(" ")}/>
    <polyline class="lower" points={@lower.join(" ")}/>
  </g>
}

// Gives its children a group's color, as the CSS variable --ink.
pub view Inked(group: Group, children: view()) {
  live color = color_of(group)

  <div class="inked" style.--ink="rgb({@color.red} {@color.green} {@color.blue})">children()</div>
}
