// Proves what rejections change, and what they leave alone.
part of inventory

// Whether this is the other's file and `keep`, with nothing rejected.
spec fn Inventory.is_plain(self, judged: Inventory) -> Bool {
  @plan == judged.plan
    and @keep == judged.keep
    and @planes == judged.planes
    and @rejected.is_empty()
}

// If no pass has a stack whole, each of its cells keeps the plane that it has without the
// rejections. If that's rejected, or none is, it has the last that can fill it, or the first.
pub proof fn only_rejected_planes_give_way(plain: Inventory, judged: Inventory, place: Place) {
  require plain.is_plain(judged)
  require every pass: Pass {
    not has_whole(pass, place.stack(), judged.plan, judged.planes, judged.rejected)
  }

  claim if plain.cell(place) is :filled(usual, _, _) and not judged.rejected.has(usual) {
    judged.cell(place) == plain.cell(place)
  }

  claim if plain.cell(place) is :filled(usual, _, _)
      and (judged.rejected.has(usual) or judged.rejected.is_empty())
      and judged.cell(place) is :filled(number, _, _) {
    every other in 0..judged.planes.size {
      if can_fill(other, judged.plan.step_of(place), judged.planes, judged.rejected) {
        if judged.keep == :first { number <= other } else { other <= number }
      }
    }
  }

  // Both inventories have the same usual plane here.
  prove if plain.cell(place) is :filled(usual, _, _) and judged.plan.step_of(place) is some(step) {
    judged.usual.get(step) == usual
  }

  prove if judged.rejected.is_empty() {
    every pass: Pass {
      not has_whole(pass, place.stack(), judged.plan, judged.planes, Rejections.empty())
    }
  }
}

spec fn are_spliced(one: Cell, other: Cell) -> Bool {
  one is :filled(_, _, pass) and other is :filled(_, _, other_pass) and pass != other_pass
}

// Rejecting planes at other places never makes two cells of a stack come from different passes.
pub proof fn rejections_elsewhere_splice_nothing(
  plain: Inventory,
  judged: Inventory,
  one: Place,
  other: Place,
) {
  require plain.is_plain(judged) and one.stack() == other.stack()
  require every number, plane in judged.planes {
    if is_take(plane, judged.plan.step_of(one)) or is_take(plane, judged.plan.step_of(other)) {
      not judged.rejected.has(number)
    }
  }

  claim if are_spliced(judged.cell(one), judged.cell(other)) {
    are_spliced(plain.cell(one), plain.cell(other))
  }

  if every pass: Pass {
    not has_whole(pass, one.stack(), judged.plan, judged.planes, judged.rejected)
  } {
    only_rejected_planes_give_way(plain, judged, one)
    only_rejected_planes_give_way(plain, judged, other)
  }
}
