// How a pixel with everything shown follows from the two roles' own views of it.
part of seal

spec fn is_blend_of(everything: Effect, artwork: Effect, lettering: Effect) -> Bool {
  if artwork.is_opaque() or lettering.is_opaque() {
    everything.is_opaque()
  } else {
    everything == artwork.then(lettering)
  }
}

spec fn views_agree(layers: [Layer], p: Point) -> Bool {
  is_blend_of(
    stack_effect(layers, :everything, p),
    stack_effect(layers, :artwork, p),
    stack_effect(layers, :lettering, p),
  )
}

proof fn stack_views_agree(layers: [Layer], p: Point) {
  claim views_agree(layers, p)

  if layers.size > 0 {
    top = layers.size - 1
    stack_views_agree(layers[..top], p)
    layer_views_agree(layers[top], p)
  }
}

proof fn layer_views_agree(layer: Layer, p: Point) {
  claim is_blend_of(
    layer_effect(layer, :everything, p),
    layer_effect(layer, :artwork, p),
    layer_effect(layer, :lettering, p),
  )

  if layer.content is :group(_, inner) { stack_views_agree(inner, p) }
}
