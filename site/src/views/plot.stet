// Draws layers of smoke over time, stretched to fill the element that it's in.
import ../calendar { Period }
import ../chart { Columns, Layer, stack_height }
import ../totals { Parts }

// Each layer is drawn from the ground up, behind those that it sits on.
pub view Plot(means: List<Parts>, layers: List<Layer>, shown: Period, ceiling: Int) {
  live columns = Columns(shown)

  <svg
    class="plot"
    viewBox="{shown.start} {-ceiling} {shown.length()} {ceiling}"
    preserveAspectRatio="none"
    aria-hidden="true"
  >
    for layer in layers.reversed() {
      stack = layers.filter(other => Int(other) <= Int(layer))
      <path
        class={layer.name}
        d={@columns.outline(means.map(parts => stack_height(parts, stack)))}
      />
    }
  </svg>
}
