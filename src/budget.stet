// Refuses a step that keeps the picture, but would make the file heavier than it was.
import ./frame { Frame }
import ./merge { merge }
import ./page { Layer }
import ./page_file { size_of }
import ./ungroup { ungroup }

// The bytes that earlier steps have saved, and later ones may spend. None means that there's no
// limit.
pub data Budget { spare_bytes: Size? }

pub data Heavier { extra_bytes: Int }

pub fn Budget.merge(
  edit self,
  frame: Frame,
  beneath: [Layer],
  lower: Layer,
  upper: Layer,
) -> Layer {
  merged = merge(frame, beneath, lower, upper)
  if edit @spare_bytes is some(spare) {
    spend(edit spare, size_of(merged) - size_of(lower) - size_of(upper))
  }

  merged
}

pub fn Budget.ungroup(edit self, frame: Frame, group: Layer) -> List<Layer> {
  require group.content is :group(_, _)

  freed = ungroup(frame, group)
  if edit @spare_bytes is some(spare) { spend(edit spare, freed.sum(size_of) - size_of(group)) }
  freed
}

fn spend(edit spare: Size, extra_bytes: Int) {
  if extra_bytes > spare { fail Heavier { extra_bytes } }
  spare -= extra_bytes
}
