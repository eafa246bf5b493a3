// The pieces that the page's plots share.
import browser
import ../drawing/axis { Axis, longest_label }
import ../drawing/ink { color_of }
import ../rules/envelope { Envelope }
import ../rules/plan { Group }
import ../rules/units { Level }

// Draws labeled axes around its children, which fill the box between them.
pub view Plot(across: Axis, across_unit: Str, up: Axis, up_unit: Str, rows: Int, children: view()) {
  // The plot's width in digits, once that's been measured.
  var room: F64? = none
  live up_ticks = up.ticks(rows)
  live across_ticks = @room.map(it => across.ticks_across(8, it, across_unit)) else []

  fn measure_with(digit: HTMLElement) {
    axes = digit.parent_element else return
    ResizeObserver(_ => @room = width_of(axes) / width_of(digit)).observe(axes)
  }

  <div class="plot" style.--up-digits={longest_label(@up_ticks)}>
    <div class="area">
      children()
      <div class="axes" aria-hidden="true">
        for tick in @up_ticks {
          <span class="up" style.top="{100.0 * up.from_top(tick.value)}%">
            <span>{tick.label}</span>
          </span>
        }
        for place, tick in @across_ticks {
          <span class="across" style.left="{100.0 * across.from_left(tick.value)}%">
            if place == 0 { "{tick.label} {across_unit}" } else { {tick.label} }
          </span>
        }
        <span class="unit">{up_unit}</span>
        <span class="digit" on.mount={measure_with(element)}></span>
      </div>
    </div>
  </div>
}

fn width_of(element: HTMLElement) -> F64 { element.get_bounding_client_rect().width }

// A drawing whose coordinates are samples across, and negated levels down.
pub view Waveforms(sample_count: Int, levels: Axis, children: view()) {
  <svg
    viewBox="0 {-levels.high} {sample_count - 1} {levels.span()}"
    preserveAspectRatio="none"
    aria-hidden="true"
  >
    children()
  </svg>
}

pub fn points(levels: [Level]) -> List<Text> {
  List.filled_by(levels.size, sample => "{sample},{-levels[sample]}")
}

pub view Band(envelope: Envelope, group: Group, is_faint: Bool = false) {
  live upper = points(envelope.curve(:upper))
  live lower = points(envelope.curve(:lower))
  live color = color_of(group)

  <g
    class="band"
    class.faint={is_faint}
    style.color="rgb({@color.red} {@color.green} {@color.blue})"
  >
    <polygon points={(@upper + @lower.reversed()).join(" ")}/>
    <polyline class="upper" points={@upper.join(" ")}/>
    <polyline class="lower" points={@lower.join(" ")}/>
  </g>
}

// Gives its children a group's color, as the CSS variable --ink.
pub view Inked(group: Group, children: view()) {
  live color = color_of(group)

  <div class="inked" style.--ink="rgb({@color.red} {@color.green} {@color.blue})">children()</div>
}
