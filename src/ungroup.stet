// Replaces a group by its layers, so that they can merge with the group's neighbors. seal.stet does
// the work of its isolation, and cut.stet that of its mask.
import ./bitmap { Point }
import ./cut { HidesKept, cut_all, is_hidden }
import ./frame { Frame }
import ./kept { nothing_is_kept }
import ./meaning {
  layer_count, stack_count, is_inside, layer_roster, layer_trace, roster, stack_effect, stack_trace,
}
import ./page { Layer, View, view_of }
import ./seal { Confines, has_idle, refuse_leaks, seal }

pub fn ungroup(frame: Frame, group: Layer) -> List<Layer> fails Confines | HidesKept {
  require group.content is :group(_, _)
  claim if succeeds {
    every view: View {
      every p: Point {
        if is_inside(frame.window, p) {
          stack_trace(result, view, p).is_as_good_as(layer_trace(group, view, p))
        }
      }
    }
  }

  claim if succeeds { roster(result) == layer_roster(group) }
  claim if succeeds { stack_count(result) == layer_count(group) - 1 }
  claim if succeeds { frame.kept.are_intact(result, [group]) }

  // A group only stays for an inversion if it's isolated, and one would get out at the point and in
  // the view that are named, and inversions are kept or the role has no idle one there to cut away.
  claim if fails Confines { role, point } {
    group.content is :group(:isolated, inner)
      and is_inside(frame.window, point)
      and is_inside(group.mask, point)
      and stack_effect(inner, view_of(role), point) == :invert
      and (frame.kept.includes_inversions() or not has_idle(inner, role, point))
  }

  // It only stays for its mask if that hides the named point of a kept layer, and no other does.
  claim if fails HidesKept(part) {
    group.content is :group(_, inner) and is_hidden(part, frame, inner, group.mask)
  }

  :group(blend, layers) = group.content else panic("only a group is ungrouped")
  if blend == :pass_through { return cut_all(frame, layers, group.mask) }

  window = frame.inside(blend, group.mask).window
  if frame.kept.includes_inversions() {
    refuse_leaks(layers, window)
    return cut_all(frame, layers, group.mask)
  }

  // No layer is kept, so sealing may cut any inversion.
  proof nothing_is_kept(frame.kept, layers)
  cut_all(frame, seal(layers, window), group.mask)
}
