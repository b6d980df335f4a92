// The key to the colors, whose entries peel their layers off the lanes and put them back.
import ../layer { Layer }
import ../state/peeling

pub view Legend() {
  <div class="legend" role="group" aria-label="Layers">
    for layer in Layer.all {
      is_shown = peeling.shown.has(layer)
      <button
        class="plain {layer.name}"
        aria-label={layer.label}
        aria-pressed={is_shown}
        on.click={peeling.toggle(layer)}
      >
        <b>{layer.label}</b>
        <small>
          if is_shown { "{layer.meaning}" } else { "peeled off" }
        </small>
      </button>
    }
    <p>"Press a layer to peel it off."</p>
  </div>
}
