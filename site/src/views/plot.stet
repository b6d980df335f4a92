// Draws layers of smoke over time, stretched to fill the element that it's in.
import ../calendar { Period }
import ../grid { Grid }
import ../layer { Layer, stack_height }
import ../paths { outline, underline }
import ../totals { Parts }

// The estimates have a drawing of their own, which lies over the gaps and is striped and
// underlined.
pub view Plot(
  means: List<Parts>,
  layers: List<Layer>,
  shown: Period,
  ceiling: Int,
  estimates: List<Parts?> = [],
) {
  <div class="plot">
    <Stack kind="measured" means={means} layers={layers} shown={shown} ceiling={ceiling}/>
    if estimates.any(parts => parts is not none) {
      bridged = estimates.map(parts => parts else Parts {})
      <Stack kind="estimated" means={bridged} layers={layers} shown={shown} ceiling={ceiling}/>
      <svg
        class="underline"
        viewBox="{shown.start} -1 {shown.length()} 2"
        preserveAspectRatio="none"
        aria-hidden="true"
      >
        <path d={underline(Grid(shown), estimates)}/>
      </svg>
    }
  </div>
}

// Each layer is drawn from the ground up, behind those that it sits on.
view Stack(kind: Literal, means: List<Parts>, layers: List<Layer>, shown: Period, ceiling: Int) {
  live grid = Grid(shown)

  <svg
    class={kind}
    viewBox="{shown.start} {-ceiling} {shown.length()} {ceiling}"
    preserveAspectRatio="none"
    aria-hidden="true"
  >
    for layer in layers.reversed() {
      stack = layers.filter(other => Int(other) <= Int(layer))
      <path class={layer.name} d={outline(@grid, means.map(parts => stack_height(parts, stack)))}/>
    }
  </svg>
}
