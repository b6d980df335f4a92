// Turns gestures on the lanes into changes of the selection and the view.
import extra/gestures
import ../axis { percent_across }
import ../calendar { Period, hour }
import ../grid { Grid }
import ../district { Sensor }
import ../state/findings
import ../state/opened
import ../state/pointing
import ../state/selection
import ../state/timeline
import ../viewport { minute_at }

// A drag selects, and a tap opens a lane. Two fingers, the wheel or a drag with Shift move the
// view.
pub view Surface(children: view()) {
  var pointers = gestures.Pointers.new()
  var pressed_lane: Sensor? = none

  fn press(event: PointerEvent) {
    if not is_plain_press(event) or event.x < 0.0 { return }
    @pointers.press(event)
    @pressed_lane = pointing.sensor
    if @pointers.count() > 1 or event.shift {
      selection.abandon_sweep()
    } else {
      selection.begin_sweep(column_under(event))
    }
  }

  fn move(event: PointerEvent) {
    if not event.touch and 0.0 <= event.x <= event.width {
      pointing.move_to(event.x / event.width, event.client_x, event.client_y)
    } else {
      pointing.leave()
    }

    motion = @pointers.move(event) else return
    if selection.is_sweeping {
      selection.sweep_to(column_under(event))
    } else if motion.pointer_count > 1 or event.shift {
      timeline.follow(motion, event.width)
    }
  }

  fn lift(event: PointerEvent) {
    selection.finish_sweep()
    if @pointers.lift(event) and @pressed_lane is some(lane) { opened.toggle(lane) }
  }

  <div
    class="surface"
    on.pointerdown={press(event)}
    on.pointermove={move(event)}
    on.pointerup={lift(event)}
    on.pointercancel={
      @pointers.cancel(event)
      selection.abandon_sweep()
    }
    on.pointerleave={pointing.leave()}
    on.wheel={turn_wheel(event)}
  >
    children()
    <OtherHours shown={timeline.drawn}/>
    if pointing.across is some(across) { <div class="cursor" style.left="{100.0 * across}%"></div> }
    if selection.period is some(period) { <Shade selected={period} shown={timeline.drawn}/> }
  </div>
}

// On a Mac, a press with Ctrl opens a menu, and the page never hears that it has ended.
pub fn is_plain_press(event: PointerEvent) -> Bool { event.button == 0 and not event.ctrl }

fn column_under(event: PointerEvent) -> Period {
  Grid(timeline.drawn).around(minute_at(timeline.drawn, event.x / event.width))
}

fn turn_wheel(event: PointerEvent) {
  motion = wheel_motion(event) else return
  event.prevent_default()
  timeline.follow(motion, event.width)
}

// A plain turn of the wheel is left to scroll the page.
fn wheel_motion(event: PointerEvent) -> gestures.Motion? {
  motion = gestures.wheel(event)
  if motion.scale != 1.0 or motion.dx.abs() > motion.dy.abs() { motion } else { none }
}

// Dims all that's outside the selection.
view Shade(selected: Period, shown: Period) {
  live left = percent_across(shown, selected.start).clamp(0.0, 100.0)
  live right = percent_across(shown, selected.end).clamp(0.0, 100.0)

  <div class="shade before" style.width="{@left}%"></div>
  <div class="shade after" style.width="{100.0 - @right}%"></div>
}

// Dims the hours that aren't being ranked, unless a step is so long that it would mix the two.
view OtherHours(shown: Period) {
  if Grid(shown).width <= hour and findings.hours.others() is some(others) {
    for run in others.runs(shown) key run.start {
      (left, right) = (percent_across(shown, run.start), percent_across(shown, run.end))
      <div class="shade other-hours" style.left="{left}%" style.width="{right - left}%"></div>
    }
  }
}
