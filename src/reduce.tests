import ./page { Role }
import ./sample_pages { random_page, slow_render, strip_page }

fn names_left(lines: Str) -> List<Text> {
  reduce(strip_page(lines)).layers.map(layer => layer.name)
}

const balloon = "paint Balloon lettering; white rect 2 0 4 1;"
const face = "paint Face; black rect 3 0 2 1;"

test "drawing behind a balloon is kept" {
  reduced = reduce(strip_page("paint Paper; {face} {balloon}"))
  expect reduced.layers.size == 2
  expect reduced.layers[0].content == strip_page(face).layers[0].content
}

test "artwork merges across the edges of groups" {
  expect names_left("{face} group a; {face} group b isolated; {face} {balloon} end; end; {balloon}")
    == ["Face", "Balloon"]
}

test "paint that covers an inversion lets it merge with the paint below" {
  blocked = "{face} {balloon} paint Line; black rect 0 0 1 1; invert Flash; area rect 3 0 2 1;"
  expect names_left(blocked) == ["Face", "Balloon", "Line", "Flash"]
  expect names_left("{blocked} paint a; white rect 3 0 1 1; paint b; white rect 4 0 1 1")
    == ["Face", "Balloon", "Line"]
}

test "a white balloon on bare paper doesn't prevent a merge, since hiding it changes nothing" {
  expect names_left("{balloon} paint Line; black rect 0 0 1 1; invert Flash; area rect 3 0 2 1")
    == ["Balloon", "Line"]
}

expect names_left("") == []

test "every pixel stays the same" (seed: u32, view: View) {
  sample = random_page(seed)
  expect slow_render(reduce(sample), view) == slow_render(sample, view)
}

// Lists each drawing that has gone into these layers, with the role that it has there.
fn roles_by_name(layers: [Layer]) -> List<(Text, Role)> {
  layers.flat_map(layer => match layer.content {
    :drawing(role, _) => ([layer.name] + layer.merged_names).map(name => (name, role))
    :group(_, inner) => roles_by_name(inner)
  })
}

test "every drawing is accounted for, in its order and its role" (seed: u32) {
  sample = random_page(seed)
  expect roles_by_name(reduce(sample).layers) == roles_by_name(sample.layers)
}

test "a second run finds nothing more to merge" (seed: u32) {
  reduced = reduce(random_page(seed))
  expect reduce(reduced) == reduced
}
