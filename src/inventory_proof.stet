// Proves what rejections change, and what they leave alone.
part of inventory

// Whether this is the other's file and `keep`, with nothing rejected.
spec fn Inventory.is_plain(self, judged: Inventory) -> Bool {
  @plan == judged.plan and @keep == judged.keep and @planes == unrejected(judged.planes)
}

// If no pass has a stack whole, each of its cells keeps the plane that it has without the
// rejections. If that's rejected, or none is, it has the last that can fill it, or the first.
pub proof fn only_rejected_planes_give_way(plain: Inventory, judged: Inventory, place: Place) {
  require plain.is_plain(judged)
  require every pass: Pass {
    not has_whole(pass, place.stack(), judged.plan, judged.planes)
  }

  claim if plain.cell(place) is :filled(usual, _, _) and not judged.rejected.has(usual) {
    judged.cell(place) == plain.cell(place)
  }

  claim if plain.cell(place) is :filled(usual, _, _)
      and (judged.rejected.has(usual) or not has_rejections(judged.planes))
      and judged.cell(place) is :filled(number, _, _) {
    every other, plane in judged.planes {
      if can_fill(plane, judged.plan.step_of(place)) {
        if judged.keep == :first { number <= other } else { other <= number }
      }
    }
  }
}

spec fn are_spliced(one: Cell, other: Cell) -> Bool {
  one is :filled(_, _, pass) and other is :filled(_, _, other_pass) and pass != other_pass
}

// Rejecting planes at other places never makes two cells of a stack come from different passes.
pub proof fn rejections_elsewhere_splice_nothing(
  plain: Inventory,
  judged: Inventory,
  one: Place,
  other: Place,
) {
  require plain.is_plain(judged) and one.stack() == other.stack()
  require every plane in judged.planes {
    if is_take(plane, judged.plan.step_of(one)) or is_take(plane, judged.plan.step_of(other)) {
      not plane.is_rejected
    }
  }

  claim if are_spliced(judged.cell(one), judged.cell(other)) {
    are_spliced(plain.cell(one), plain.cell(other))
  }

  if every pass: Pass { not has_whole(pass, one.stack(), judged.plan, judged.planes) } {
    only_rejected_planes_give_way(plain, judged, one)
    only_rejected_planes_give_way(plain, judged, other)
  }
}
