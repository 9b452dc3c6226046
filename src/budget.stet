// Refuses a step that keeps the picture, but would make the file heavier than it was.
import ./frame { Frame }
import ./merge { has_obstacle, merge }
import ./page { Layer }
import ./page_file { layer_weight, size_of, weight }
import ./ungroup { ungroup }

// The bytes that earlier steps have saved, and later ones may spend. None means that there's no
// limit.
pub data Budget { spare_bytes: Size? }

// Says whether this is what's left of an earlier budget, once the layers have gained these bytes.
pub spec fn Budget.has_paid(self, earlier: Budget, extra_bytes: Int) -> Bool {
  match earlier.spare_bytes {
    some(had) => @spare_bytes is some(spare) and spare == had - extra_bytes
    none => @spare_bytes is none
  }
}

pub data Heavier { extra_bytes: Int }

pub fn Budget.merge(
  edit self,
  frame: Frame,
  beneath: [Layer],
  lower: Layer,
  upper: Layer,
) -> Layer {
  claim if succeeds {
    @has_paid(old self, layer_weight(result) - layer_weight(lower) - layer_weight(upper))
  } else {
    self == old self
  }

  claim if succeeds {
    frame.can_replace(beneath + [result], beneath + [lower] + [upper])
  }

  claim if fails {
    @spare_bytes is not none or has_obstacle(frame, beneath, lower, upper)
  }

  merged = merge(frame, beneath, lower, upper)
  prove frame.kept.are_intact(beneath + [merged], beneath + [lower] + [upper])
  prove frame.matches(beneath + [merged], beneath + [lower] + [upper])
  if edit @spare_bytes is some(spare) {
    spend(edit spare, size_of(merged) - size_of(lower) - size_of(upper))
  }

  merged
}

pub fn Budget.ungroup(edit self, frame: Frame, group: Layer) -> List<Layer> {
  require group.content is :group(_, _)
  claim if succeeds {
    @has_paid(old self, weight(result) - layer_weight(group))
  } else {
    self == old self
  }

  freed = ungroup(frame, group)
  if edit @spare_bytes is some(spare) { spend(edit spare, freed.sum(size_of) - size_of(group)) }
  freed
}

fn spend(edit spare: Size, extra_bytes: Int) {
  if extra_bytes > spare { fail Heavier { extra_bytes } }
  spare -= extra_bytes
}
