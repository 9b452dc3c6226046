// Lists the layers that are left, and what prevented each remaining merge.
import printf
import ./budget { Budget, Heavier }
import ./cut { HidesKept }
import ./frame { Frame }
import ./merge { Obstacle }
import ./overlap { first_overlap, lowest_in_reach }
import ./page { Content, Layer, Role }
import ./reduce { Reduction }
import ./seal { Confines }

pub data Totals { layers: Int, bytes: Int }

// Gathering can put thousands of layers into one, so its report only counts the rest.
const max_gathered_names = 5

pub fn report(before: Totals, after: Totals, reduction: Reduction) -> Text {
  var out = "Before: {describe_totals(before)}\nAfter:  {describe_totals(after)}\n"
  if not reduction.page.layers.is_empty() { out.add("\nFrom the top down:\n") }
  paper = Frame { base: :paper, kept: reduction.kept }
  add_stack(edit out, reduction, paper, reduction.page.layers, "")
  out
}

fn describe_totals(totals: Totals) -> Text {
  "{totals.layers.with_noun("layer")}, {totals.bytes.with_noun("byte")}"
}

fn add_stack(edit out: Text, reduction: Reduction, frame: Frame, layers: [Layer], indent: Str) {
  Reduction { budget, is_gathered, .. } = reduction
  for at in reverse 0..layers.size {
    layer = layers[at]
    out.add("{indent}{quoted(layer.name)} ({describe_content(layer.content)})\n")
    if not layer.merged_names.is_empty() {
      out.add("{indent}  merged with {describe_names(layer.merged_names, is_gathered)}\n")
    }

    if at > 0 {
      out.add("{indent}  {apart_line(budget, frame, layers[..at], layer)}\n")
      if is_gathered {
        for line in gathering_lines(budget, frame, layers[..at], layer) {
          out.add("{indent}  {line}\n")
        }
      }
    }

    if layer.content is :group(blend, inner) {
      out.add("{indent}  stays a group: {why_grouped(budget, frame, layer)}\n")
      add_stack(edit out, reduction, frame.inside(blend, layer.mask), inner, indent + "    ")
    }
  }
}

fn describe_names(names: [Text], is_gathered: Bool) -> Text {
  listed = if is_gathered { names.first_items(max_gathered_names) } else { names }
  text = listed.map(name => quoted(name)).join(", ")
  if listed.size == names.size { return text }
  "{text} and {(names.size - listed.size).with_commas()} more"
}

// Says why a layer doesn't merge with the top one of a stack, were it to lie directly on that.
fn apart_line(budget: Budget, frame: Frame, stack: [Layer], layer: Layer) -> Text {
  top = stack.size - 1
  reason = why_apart(budget, frame, stack[..top], stack[top], layer)
  "apart from {quoted(stack[top].name)}: {reason}"
}

// Says what keeps a layer from those of its role that are beneath its neighbor.
fn gathering_lines(budget: Budget, frame: Frame, beneath: [Layer], layer: Layer) -> List<Text> {
  role = layer.role() else return []
  first = first_overlap(frame.window, beneath, layer)
  lowest = lowest_in_reach(first)
  var lines = List<Text>()
  if beneath[lowest..beneath.size - 1].find_last_where(other => other.role() == role) is some(at) {
    lines.push(apart_line(budget, frame, beneath[..=lowest + at], layer))
  }

  if first is some(found) and beneath[..found.at].any(other => other.role() == role) {
    point = found.area.top_left() else panic("an overlap has a pixel")
    lines.push("can't pass {quoted(beneath[found.at].name)}: they overlap at {point}")
  }

  lines
}

fn quoted(name: Str) -> Text { "\"{printf.replace_control_chars(name)}\"" }

fn describe_content(content: Content) -> Text {
  match content {
    :drawing(role, :paint(_)) => "{role.name}"
    :drawing(role, :tone(_, _)) => "{role.name}, tone"
    :drawing(role, :invert(_)) => "{role.name}, inverts"
    :group(:isolated, _) => "isolated group"
    :group(:pass_through, _) => "group"
  }
}

// This tries the merge again, so the reason is about the layers as they were saved.
fn why_apart(budget: Budget, frame: Frame, beneath: [Layer], lower: Layer, upper: Layer) -> Text {
  var trial = copy budget
  _ = trial.merge(frame, beneath, lower, upper) catch e {
    return match e {
      Obstacle(obstacle) => describe_obstacle(obstacle, frame, lower, upper)
      Heavier(growth) => "merging them {describe_growth(growth)}"
    }
  }

  panic("a reduced page has no merge left to make")
}

fn describe_obstacle(obstacle: Obstacle, frame: Frame, lower: Layer, upper: Layer) -> Text {
  inverter = quoted(if upper.content is :drawing(_, :invert(_)) { upper.name } else { lower.name })
  match obstacle {
    :group => "{quoted(if upper.role() is none { upper.name } else { lower.name })} stays a group"
    :different_roles => "lettering is never merged with artwork"
    :kept => "{quoted(if frame.kept.has(upper) { upper.name } else { lower.name })} is kept"
    :inverts_other_role(point) if upper.role() == :artwork => {
      "{inverter} inverts lettering at {point}, and no paint there suits it both shown and hidden"
    }
    :inverts_other_role(point) => {
      "{inverter} inverts artwork at {point}, which would be copied into the lettering"
    }
    :inverts_outside_group(point) => "{inverter} inverts what's beneath their group at {point}"
  }
}

fn why_grouped(budget: Budget, frame: Frame, group: Layer) -> Text {
  var trial = copy budget
  _ = trial.ungroup(frame, group) catch e {
    return match e {
      Confines(leak) => {
        "without it, an inversion would get out at {leak.point} {describe_shown(leak.role)}"
      }
      HidesKept(part) =>
        "{quoted(part.name)} is kept, and the group's mask hides it at {part.point}"
      Heavier(growth) => "ungrouping it {describe_growth(growth)}"
    }
  }

  panic("a reduced page has no group left to dissolve")
}

fn describe_growth(growth: Heavier) -> Text {
  "would add {growth.extra_bytes.with_noun("byte")}, and make the file heavier than it was"
}

table describe_shown(role: Role) -> Str {
  :artwork   => "with the lettering hidden"
  :lettering => "with only the lettering shown"
}
