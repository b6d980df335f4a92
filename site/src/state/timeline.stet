// What's in view.
import extra/gestures { Motion }
import ./selection
import ../axis { percent_across }
import ../calendar { Period, whole_winter }
import ../viewport { Span, Viewport, stepped }

const glide_milliseconds = 450.0

// A button changes `goal` at once, so that a second press goes on from there, and `passing` is
// what's drawn until the lanes have caught up.
var goal = Viewport(whole_winter)
var passing: Viewport? = none

pub live in_view = @goal.period()
pub live drawn = (@passing else @goal).period()

// The buttons zoom toward the selection while it's in view, and otherwise toward the middle.
live focus = selection.period?.overlap(@in_view) else @in_view
live middle = @focus.start + @focus.length() / 2

pub fn show(period: Period) { glide_to(Viewport(period)) }

pub fn show_span(span: Span) { show(span.around(@middle)) }

pub fn step(direction: Int) { show(stepped(@in_view, direction)) }

pub fn zoom(scale: F64) {
  glide_to(@goal.moved(percent_across(@in_view, @middle) / 100.0, 0.5, scale))
}

// Follows a gesture on lanes that are `width` pixels wide.
pub fn follow(motion: Motion, width: F64) {
  view = @passing else @goal
  jump_to(view.moved((motion.x - motion.dx) / width, motion.x / width, motion.scale))
}

pub fn jump_to(view: Viewport) {
  glide_to.stop()
  (@goal, @passing) = (view, none)
}

action glide_to(view: Viewport) {
  restart if running

  from = @passing else @goal
  (@goal, @passing) = (view, none)
  if Window.matches_media("(prefers-reduced-motion: reduce)") { return }

  @passing = from
  began = await Window.next_frame()
  loop {
    progress = (await Window.next_frame() - began) / glide_milliseconds
    if progress >= 1.0 { break }
    @passing = from.toward(view, progress * progress * (3.0 - 2.0 * progress))
  }

  @passing = none
}
