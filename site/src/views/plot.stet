// Draws layers of smoke over time, stretched to fill the element that it's in.
import ../calendar { Period }
import ../column { Column, Drawing }
import ../grid { Grid }
import ../layer { Layer }
import ../paths { outline, underline }

// The estimates have a drawing of their own, which lies over the gaps and is striped and
// underlined.
pub view Plot(columns: List<Column>, layers: List<Layer>, shown: Period, ceiling: Int) {
  <div class="plot">
    <Stack drawing={:measured} columns={columns} layers={layers} shown={shown} ceiling={ceiling}/>
    if columns.any(column => column.is_estimated()) {
      <Stack
        drawing={:estimated}
        columns={columns}
        layers={layers}
        shown={shown}
        ceiling={ceiling}
      />
      <svg
        class="underline"
        viewBox="{shown.start} -1 {shown.length()} 2"
        preserveAspectRatio="none"
        aria-hidden="true"
      >
        <path d={underline(Grid(shown), columns)}/>
      </svg>
    }
  </div>
}

// Each layer is drawn from the ground up, behind those that it sits on.
view Stack(
  drawing: Drawing,
  columns: List<Column>,
  layers: List<Layer>,
  shown: Period,
  ceiling: Int,
) {
  live grid = Grid(shown)

  <svg
    class={drawing.name}
    viewBox="{shown.start} {-ceiling} {shown.length()} {ceiling}"
    preserveAspectRatio="none"
    aria-hidden="true"
  >
    for layer in layers.reversed() {
      stack = layers.filter(other => Int(other) <= Int(layer))
      <path
        class={layer.name}
        d={outline(@grid, columns.map(column => column.height_in(drawing, stack)))}
      />
    }
  </svg>
}
