import ./merge { merge }
import ./random_pages { Spread, all_layers }
import ./sketch
import ./sketched_pages { sky_and_sea }

fn growth(lower: Layer, upper: Layer) -> Int {
  size_of(merge(Frame { base: :paper }, [], lower, upper)) - size_of(lower) - size_of(upper)
}

fn is_ruled_out(spare_bytes: Size?, lower: Layer, upper: Layer) -> Bool {
  pile = Pile { layers: [lower], summaries: Map.of_pairs([(0, summary_of(lower))]) }
  var incoming = Incoming(upper)
  pile.rules_out(Budget { spare_bytes }, 0, edit incoming)
}

test "a merge that would just fit is never ruled out" (seed: u32, spread: Spread) {
  layers = all_layers(spread.page(seed).layers).first_items(12)
  for lower in layers {
    for upper in layers {
      extra_bytes = growth(lower, upper) catch _ { continue }
      expect not is_ruled_out(max(extra_bytes, 0), lower, upper)
    }
  }
}

test "nor is it for tones that are solid, blank or alike" {
  tones = [
    "black x",
    "white x",
    "black .",
    "black x../.x.",
    "black x..x../.x..x.",
    "white xx.../.....",
  ]
  (first, second) = (each(tones), each(tones))
  [lower, upper] = sketch.parse("""
    page 1024 256
    tone a {first}
      area rect 0 0 500 256
    tone b {second}
      area rect {each(0, 500, 512)} 0 512 256
    """).layers
    else panic("there are two")

  extra_bytes = growth(lower, upper)
  expect not is_ruled_out(max(extra_bytes, 0), lower, upper)
    and not is_ruled_out(none, lower, upper)
}

test "tones side by side are ruled out to within a hundred bytes" {
  [sky, sea] = sketch.parse(sky_and_sea()).layers else panic("there are two")
  expect is_ruled_out(growth(sky, sea) - 100, sky, sea)
}
