// Decides whether a step that keeps the picture is worth the bytes that it adds to the file.
import ./merge { merge }
import ./page { Base, Layer }
import ./page_file { size_of }
import ./ungroup { ungroup }

pub type Policy =
  | every_step
  | only_lighter  // No step may add bytes, so the file can't get heavier.

pub data Heavier { extra_bytes: Int }

pub fn Policy.merge(self, base: Base, beneath: [Layer], lower: Layer, upper: Layer) -> Layer {
  merged = merge(base, beneath, lower, upper)
  if self == :only_lighter {
    refuse_growth(size_of(lower) + size_of(upper), size_of(merged))
  }

  merged
}

pub fn Policy.ungroup(self, group: Layer) -> List<Layer> {
  require group.content is :group(_, _)

  freed = ungroup(group)
  if self == :only_lighter { refuse_growth(size_of(group), freed.sum(size_of)) }
  freed
}

fn refuse_growth(before: Int, after: Int) {
  if after > before { fail Heavier { extra_bytes: after - before } }
}
