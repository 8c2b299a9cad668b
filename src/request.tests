import ./events { Event, plane }
import ./labels
import ./plan { Color }

// Rounds 0 to 3 of nine were taken, apart from round 2's phase plane. GFP is due in even rounds.
fn one_position() -> Inventory {
  loops = Plan {
    order: [:time, :position, :color, :depth],
    positions: 1,
    rounds: 9,
    colors: [Color { name: "phase" }, Color { name: "GFP", period: 2 }],
    depths: 1,
  }

  run: List<Event> = [plane, plane, plane, :lost(1, 1), plane, plane]
  Inventory(loops, run, labels.label_planes(run, loops.total_steps()), :last)
}

// Each selected place as its round and its color, or else the refusal.
fn selected(request: Request) -> Text {
  subset = select(request, one_position()) catch refusal { return refusal.message() }
  var places = List<Text>()
  subset.visit(place => places.push("{place.time}:{place.color}"))
  places.join(" ")
}

test selected {
  Request {}                             => "0:0 0:1 1:0 1:1 2:0 2:1 3:0 3:1"
  Request { rounds: Picks.read("8"), colors: ["GFP", "phase"] } => "8:1 8:0"
  Request { only_complete_rounds: true } => "0:0 0:1 1:0 1:1 3:0 3:1"
  Request { colors: ["GFP"], only_complete_rounds: true } => "0:1 2:1"
  Request { colors: ["phase"], only_complete_rounds: true } => "0:0 1:0 3:0"
}

test "a request that the file can't meet is refused" {
  expect selected(Request { rounds: Picks.read("9") })
    == "--time has to be from 0 to 8 for this file"
  expect select(Request { rounds: Picks.read("0-9/2") }, one_position()) fails :out_of_range(
    :time,
    8,
  )
  expect select(Request { positions: Picks.read("1") }, one_position()) fails :out_of_range(
    :position,
    0,
  )
  expect select(Request { depths: Picks.read("0-1") }, one_position()) fails :out_of_range(
    :depth,
    0,
  )
  expect selected(Request { colors: ["gfp"] }) == `this file has no color named "gfp"`
  expect selected(Request { rounds: Picks.read("2,4-8"), only_complete_rounds: true })
    == "every round of this subset lacks a due plane, has a mixed stack or has nothing due"
  expect select(
    Request { rounds: Picks.read("1,3"), colors: ["GFP"], only_complete_rounds: true },
    one_position(),
  ) fails :no_complete_rounds
}

// ## A subset for each position

// GFP is due in even rounds. Position 0 loses round 2's GFP, and is switched off after round 3.
// Position 1 goes on through round 4.
fn two_positions() -> Inventory {
  loops = Plan { ..one_position().plan, positions: 2 }
  run = List.filled(7, plane)
    + [:lost(1, 1)]
    + List.filled(4, plane)
    + [:skip(12, 14), plane, plane]
  Inventory(loops, run, labels.label_planes(run, loops.total_steps()), :last)
}

// Each position's rounds, or else the refusal.
fn rounds_of_each(request: Request) -> Text {
  subsets = select_each_position(request, two_positions()) catch refusal {
    return refusal.message()
  }

  var words = List<Text>()
  for position, subset in subsets {
    words.push("p{position}")
    subset.rounds.visit(round => words.push("{round}"))
  }

  words.join(" ")
}

test rounds_of_each {
  Request {}                                 => "p0 0 1 2 3 p1 0 1 2 3 4"
  Request { positions: Picks.read("1,0,1") } => "p0 0 1 2 3 p1 0 1 2 3 4"
  Request { positions: Picks.read("1") }     => "p1 0 1 2 3 4"
  Request { colors: ["GFP"] }                => "p0 0 p1 0 2 4"
  Request { rounds: Picks.read("8,3,3") }    => "p0 8 3 3 p1 8 3 3"
  Request { rounds: Picks.read("4,5") }      => "p1 4 5"
  Request { only_complete_rounds: true }     => "p0 0 1 3 p1 0 1 2 3 4"
  Request { rounds: Picks.read("4,2,2"), only_complete_rounds: true } => "p1 4 2 2"
  Request { rounds: Picks.read("1,3"), colors: ["GFP"] } => "no position has a plane to write"
  Request { positions: Picks.read("2") }     => "--position has to be from 0 to 1 for this file"
}
