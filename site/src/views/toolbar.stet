// The buttons that move through the winter.
import icons { Icon }
import ../calendar { whole_winter }
import ../state/timeline
import ../viewport { Span, shortest_view, stepped }

pub view Toolbar() {
  live shown = timeline.in_view

  <div class="toolbar">
    <div class="segmented" role="group" aria-label="Zoom to">
      for span in Span.all {
        <button aria-pressed={@shown.length() == span.length} on.click={timeline.show_span(span)}>
          {span.label}
        </button>
      }
    </div>
    <div class="buttons">
      <button
        class="ghost icon"
        aria-label="Zoom out"
        disabled={@shown == whole_winter}
        on.click={timeline.zoom(0.5)}
      >
        <Icon name={icons.zoom_out}/>
      </button>
      <button
        class="ghost icon"
        aria-label="Zoom in"
        disabled={@shown.length() == shortest_view}
        on.click={timeline.zoom(2.0)}
      >
        <Icon name={icons.zoom_in}/>
      </button>
    </div>
    <div class="buttons dates">
      <button
        class="ghost icon"
        aria-label="Earlier"
        disabled={stepped(@shown, -1) == @shown}
        on.click={timeline.step(-1)}
      >
        <Icon name={icons.chevron_left}/>
      </button>
      <h2 id="in-view">{@shown.text()}</h2>
      <button
        class="ghost icon"
        aria-label="Later"
        disabled={stepped(@shown, 1) == @shown}
        on.click={timeline.step(1)}
      >
        <Icon name={icons.chevron_right}/>
      </button>
    </div>
  </div>
}
