// The words for places and counts, wherever they're printed.
import ./plan { Place, Plan, Step }

pub fn place_text(loops: Plan, place: Place) -> Text {
  "p{place.position} t{place.time} {loops.colors[place.color].name} z{place.depth}"
}

pub fn step_text(loops: Plan, step: Step) -> Text { place_text(loops, loops.place_of(step)) }

// Unlike Int.with_noun, this has no thousands commas, which would trip a script.
pub fn counted(count: Int, singular: Str, plural: Str) -> Text {
  "{count} {if count == 1 { singular } else { plural }}"
}

pub fn planes_text(count: Int) -> Text { counted(count, "plane", "planes") }
