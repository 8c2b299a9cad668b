import ./events { Event, Pixels }
import ./labels
import ./plan { Color }

// Rounds 0 to 3 of nine were taken, apart from round 2's phase plane. GFP is due in even rounds.
fn stock() -> Inventory {
  loops = Plan {
    order: [:time, :position, :color, :depth],
    positions: 1,
    rounds: 9,
    colors: [Color { name: "phase" }, Color { name: "GFP", period: 2 }],
    depths: 1,
  }

  plane: Event = :plane(Pixels { offset: 0, checksum: 0, is_intact: true })
  run: List<Event> = [plane, plane, plane, :lost(1, 1), plane, plane]
  Inventory(loops, run, labels.label_planes(run, loops.total_steps()), :last)
}

// Each selected place as its round and its color, or else the refusal.
fn selected(request: Request) -> Text {
  subset = select(request, stock()) catch refusal { return refusal.message() }
  var places = List<Text>()
  subset.visit(place => places.push("{place.time}:{place.color}"))
  places.join(" ")
}

test selected {
  Request {}                             => "0:0 0:1 1:0 1:1 2:0 2:1 3:0 3:1"
  Request { rounds: Picks.read("8"), colors: ["GFP", "phase"] } => "8:1 8:0"
  Request { only_complete_rounds: true } => "0:0 0:1 1:0 1:1 3:0 3:1"
  Request { colors: ["GFP"], only_complete_rounds: true } => "0:1 2:1"
  Request { colors: ["phase"], only_complete_rounds: true } => "0:0 1:0 3:0"
}

test "a request that the file can't meet is refused" {
  expect selected(Request { rounds: Picks.read("9") })
    == "--time has to be from 0 to 8 for this file"
  expect select(Request { rounds: Picks.read("0-9/2") }, stock()) fails :out_of_range(:time, 8)
  expect select(Request { positions: Picks.read("1") }, stock()) fails :out_of_range(:position, 0)
  expect select(Request { depths: Picks.read("0-1") }, stock()) fails :out_of_range(:depth, 0)
  expect selected(Request { colors: ["gfp"] }) == `this file has no color named "gfp"`
  expect selected(Request { rounds: Picks.read("2,4-8"), only_complete_rounds: true })
    == "every round of this subset lacks a due plane, has a mixed stack or has nothing due"
  expect select(
    Request { rounds: Picks.read("1,3"), colors: ["GFP"], only_complete_rounds: true },
    stock(),
  ) fails :no_complete_rounds
}
