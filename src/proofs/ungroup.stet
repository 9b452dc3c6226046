// Why cutting idle inversions keeps an isolated group's picture.
part of ungroup

// What `ungroup` has to know of a pixel, from its effects as drawn, trimmed and spared.
spec fn is_safe_trim(drawn: Views, trimmed: Views, spared: Views) -> Bool {
  spared == drawn
    and drawn.everything.is_opaque() == (drawn.artwork.is_opaque() or drawn.lettering.is_opaque())
    and trimmed.everything == drawn.everything.isolated()
    and trimmed.artwork.isolated() == drawn.artwork.isolated()
    and trimmed.lettering.isolated() == drawn.lettering.isolated()
    and (drawn.everything.is_opaque()
      or (trimmed.artwork == :clear and trimmed.lettering == :clear))
}

data Views { everything: Effect, artwork: Effect, lettering: Effect }

spec fn in_each_view(effect: fn(View) -> Effect) -> Views {
  Views {
    everything: effect(:everything),
    artwork: effect(:artwork),
    lettering: effect(:lettering),
  }
}

spec fn trims_safely(layers: [Layer], p: Point) -> Bool {
  is_safe_trim(
    in_each_view(view => stack_effect(layers, view, p)),
    in_each_view(view => trimmed_effect(layers, false, view, p)),
    in_each_view(view => trimmed_effect(layers, true, view, p)),
  )
}

proof fn stack_trims_safely(layers: [Layer], p: Point) {
  claim trims_safely(layers, p)

  if layers.size > 0 {
    top = layers.size - 1
    stack_trims_safely(layers[..top], p)
    layer_trims_safely(layers[top], p)
  }
}

proof fn layer_trims_safely(layer: Layer, p: Point) {
  claim is_safe_trim(
    in_each_view(view => layer_effect(layer, view, p)),
    in_each_view(view => trimmed_layer_effect(layer, false, view, p)),
    in_each_view(view => trimmed_layer_effect(layer, true, view, p)),
  )

  if layer.content is :group(_, inner) { stack_trims_safely(inner, p) }
}
