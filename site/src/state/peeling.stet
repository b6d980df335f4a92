// The layers that have been peeled off the lanes.
import ../layer { Layer }

var peeled = Set<Layer>()

pub live shown = Layer.all.filter(layer => not @peeled.has(layer))

pub fn toggle(layer: Layer) {
  if @peeled.has(layer) { _ = @peeled.swap_remove(layer) } else { _ = @peeled.add(layer) }
}

pub fn restore() { @peeled = Set() }
