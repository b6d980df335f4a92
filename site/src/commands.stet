// What the keyboard can do. The same list feeds the keys and the help.
import widgets/shortcuts { Command }
import ./layer { Layer }
import ./state/opened
import ./state/peeling
import ./state/selection
import ./state/timeline
import ./viewport { Span }

pub type Action = step(Int) | zoom_in | zoom_out | show(Span) | peel(Layer) | back_out

pub const commands: List<Command<Action>> = [
  Command { id: :step(-1), label: "Earlier", keys: "[" },
  Command { id: :step(1), label: "Later", keys: "]" },
  Command { id: :zoom_in, label: "Zoom in", keys: "i" },
  Command { id: :zoom_out, label: "Zoom out", keys: "o" },
  Command { id: :show(:winter), label: "The whole winter", keys: "w" },
  Command { id: :show(:evening), label: "One evening", keys: "e" },
  Command { id: :peel(:haze), label: "Peel the haze", keys: "1" },
  Command { id: :peel(:buildup), label: "Peel the buildup", keys: "2" },
  Command { id: :peel(:plume), label: "Peel the plumes", keys: "3" },
  Command { id: :back_out, label: "Clear the selection, or close the lane", keys: "escape" },
]

pub fn run(chosen: Action) {
  match chosen {
    :step(direction) => timeline.step(direction)
    :zoom_in => timeline.zoom(2.0)
    :zoom_out => timeline.zoom(0.5)
    :show(span) => timeline.show_span(span)
    :peel(layer) => peeling.toggle(layer)
    :back_out if selection.is_sweeping => selection.abandon_sweep()
    :back_out if selection.period is not none => selection.set(none)
    :back_out => opened.set(none)
  }
}
