// The selected neuron's handles, which move by pointer or by arrow key.
import page
import ../rules/handle { Handle }
import ../rules/plan { Neuron }
import ../rules/units { levels_per_microvolt, microvolts, nearest_level }
import ../state/advice
import ../state/axes
import ../state/bench
import ../state/display

// Where a pointer took hold of a handle. `levels_per_pixel` is the plot's scale at that moment.
data Grip { pointer: Int, client_y: F64, level: F64, levels_per_pixel: F64 }

var grip: Grip? = none

pub fn name_of(handle: Handle) -> Text {
  "{handle.side.title} handle at {bench.opened.recording.offset_text(handle.sample)}"
}

pub fn id_of(handle: Handle) -> HtmlName { "handle-{handle.side.name}-{handle.sample}" }

fn take_hold(event: PointerEvent, handle: Handle, level: Int) {
  if event.button != 0 or bench.drag is not none { return }
  area = page.rect("#traces") else return

  // This puts away any pair that's shown, which may change the scale.
  bench.begin_drag(handle)
  @grip = Grip {
    pointer: event.id,
    client_y: event.client_y,
    level: F64(level),
    levels_per_pixel: axes.waveforms.span() / area.height,
  }
}

fn is_holding(event: PointerEvent) -> Bool { @grip?.pointer == event.id }

fn drag_with(event: PointerEvent) {
  held = @grip else return
  if not is_holding(event) { return }
  level = held.level + (held.client_y - event.client_y) * held.levels_per_pixel
  bench.drag_to(nearest_level(level.clamp(axes.waveforms.low, axes.waveforms.high)))
}

fn nudge(event: KeyEvent, handle: Handle, level: Int) {
  direction = match event.key {
    "ArrowUp" => 1
    "ArrowDown" => -1
    else => return
  }

  event.prevent_default()
  step = levels_per_microvolt * (if event.shift { 10 } else { 1 })
  bench.place(handle, nearest_level(F64(level + direction * step)))
}

// Tab can't get there, since each handle that it passes takes the field over.
fn go_to_voltage(handle: Handle) {
  bench.inspect(:handle(handle))
  Window.focus("handle-voltage")
}

pub view Handles(neuron: Neuron) {
  live envelope = neuron.envelopes[bench.stretch]

  for handle in neuron.handles(bench.stretch, display.detail)
      key "{handle.side.name} {handle.sample}" {
    level = @envelope.level_at(handle)
    <div
      id={id_of(handle)}
      class="handle"
      class.suggested={advice.marked?.move.handle == handle}
      class.current={bench.inspected == :handle(handle)}
      style.left="{100.0 * F64(handle.sample) / F64(@envelope.bounds.size - 1)}%"
      style.top="{100.0 * axes.waveforms.from_top(F64(level))}%"
      role="slider"
      tabindex="0"
      aria-label={name_of(handle)}
      aria-orientation="vertical"
      aria-valuemin={axes.waveforms.low}
      aria-valuemax={axes.waveforms.high}
      aria-valuenow={level}
      aria-valuetext={microvolts(level)}
      on.focus={bench.inspect(:handle(handle))}
      on.keydown={nudge(event, handle, level)}
      on.keydown.enter={go_to_voltage(handle)}
      on.pointerdown={take_hold(event, handle, level)}
      on.pointermove={drag_with(event)}
      on.pointerup={if is_holding(event) { bench.end_drag() }}
      on.pointercancel={if is_holding(event) { bench.cancel_drag() }}
    ></div>
  }
}
