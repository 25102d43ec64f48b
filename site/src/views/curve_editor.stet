// A curve that can be slid and reshaped, by a pointer or by the arrow keys.
import ../double_click
import ../rules/calendar { Day, day_name }
import ../rules/curve { Curve, Grip }
import ../rules/theory { Part }
import ./paths { hump_path }

// Each move is measured from the start of the drag, so that going back restores the curve's shape.
// `anchor` is the place that's held, in days.
data Drag { pointer: Int, grip: Grip, anchor: F64, original: Curve }

pub view CurveEditor(part: Part, curve: Curve, on.change: Curve) {
  var drag: Drag? = none

  // A handle notes this as a press bubbles up to the lane, which knows where the pointer is.
  var pressed: Grip? = none

  fn day_under(event: PointerEvent) -> F64 {
    F64(part.span.low) + F64(part.span.width()) * event.x / max(event.width, 1.0)
  }

  // A press on bare ground calls the peak over to it.
  fn begin(event: PointerEvent) {
    grip = @pressed.take()
    if @drag is not none or event.button != 0 { return }
    anchor = if grip is none { F64(curve.peak) + 0.5 } else { day_under(event) }
    @drag = Drag { pointer: event.id, grip: grip else :whole, anchor, original: curve }
  }

  // The rest of a double click that closed a dialog or a toast mustn't move the curve behind it. A
  // mouse's press isn't known to be one until just after `begin`, so it's asked here.
  fn follow(event: PointerEvent) {
    held = @drag else return
    if held.pointer != event.id or double_click.is_stray { return }
    days = (day_under(event) - held.anchor).round().to_int() else return
    on.change(held.original.dragged(held.grip, days, part.span))
  }

  fn finish(event: PointerEvent) {
    follow(event)
    if @drag?.pointer == event.id { @drag = none }
  }

  fn cancel() {
    if @drag.take() is some(held) { on.change(held.original) }
  }

  fn nudge(grip: Grip, event: KeyEvent) {
    days = days_for_key(event.key, part.span.width()) else return
    if event.alt or event.meta or @drag is not none { return }
    event.prevent_default()
    on.change(curve.dragged(grip, days, part.span))
  }

  <div
    class="lane {part.name}"
    class.dragging={@drag is not none}
    role="group"
    aria-label="{part.label} curve"
    tabindex="-1"
    on.pointerdown={begin(event)}
    on.pointermove={follow(event)}
    on.pointerup={finish(event)}
    on.pointercancel={if @drag?.pointer == event.id { cancel() }}
    on.keydown.escape={cancel()}
  >
    <svg
      viewBox="{part.span.low} 0 {part.span.width()} 1"
      preserveAspectRatio="none"
      aria-hidden="true"
    >
      <path d={hump_path(curve)}/>
    </svg>
    for grip in [Grip.whole, Grip.first, Grip.peak, Grip.last] {
      <Handle
        part={part}
        curve={curve}
        grip={grip}
        on.pointerdown={@pressed = grip}
        on.keydown={nudge(grip, event)}
      />
    }
  </div>
}

// A handle covers the days that it stands for, and its style sheet puts the knob on them.
view Handle(part: Part, curve: Curve, grip: Grip, ...div) {
  live day = day_held(curve, grip)
  live covered = if grip == :whole { curve } else { Curve.on(@day) }
  live day_width = 100.0 / F64(part.span.width())

  <div
    class="handle {grip.name}"
    style.left="{F64(@covered.first - part.span.low) * @day_width}%"
    style.width="{F64(@covered.last - @covered.first + 1) * @day_width}%"
    role="slider"
    tabindex="0"
    aria-label="{part.label}: {grip_label(grip)}"
    aria-valuemin={part.span.low}
    aria-valuemax={part.span.high}
    aria-valuenow={@day}
    aria-valuetext={if part == :exposure { day_name(@day) } else { @day.with_noun("day", "days") }}
    ...
  ></div>
}

fn day_held(curve: Curve, grip: Grip) -> Day {
  match grip {
    :first => curve.first
    :peak | :whole => curve.peak
    :last => curve.last
  }
}

table grip_label(grip: Grip) -> Str {
  :whole => "whole curve"
  :first => "start"
  :peak  => "peak"
  :last  => "end"
}

fn days_for_key(key: Str, lane_width: Int) -> Int? {
  match key {
    "ArrowLeft" | "ArrowDown" => -1
    "ArrowRight" | "ArrowUp" => 1
    "Home" => -lane_width
    "End" => lane_width
    else => none
  }
}
