import ./events { broken, plane }
import ./picks { Picks }
import ./plan { Color }

// Its three steps are in rounds 0, 2 and 4.
const even_rounds = Plan {
  order: [:time, :position, :color, :depth],
  positions: 1,
  rounds: 5,
  colors: [Color { name: "GFP", period: 2 }],
  depths: 1,
}

fn inventory_of(
  events: [Event],
  keep: Keep,
  rejected: [Index] = [],
  loops: Plan = even_rounds,
) -> Inventory {
  planes = labels.label_planes(events, loops.total_steps())
  Inventory(loops, events, planes, keep, Rejections(Picks.listed(rejected), planes.size))
}

// What the first three rounds hold.
fn first_cells(events: [Event], keep: Keep, rejected: [Index] = []) -> Text {
  inventory = inventory_of(events, keep, rejected)
  List
    .filled_by(3, time => match inventory.cell(Place { time }) {
      :filled(number, _, _) => "{number}"
      :hole(reason) => "{reason}"
    })
    .join(" ")
}

test first_cells {
  [plane, plane, :restart(0), plane], :last    => "2 not_due 1"
  [plane, plane, :restart(0), plane], :first   => "0 not_due 1"
  [plane, :restart(0), broken], :last          => "0 not_due unrecorded"
  [broken, broken, :restart(0), plane], :first => "2 not_due damaged"
  [:lost(0, 1), plane], :last                  => "uncertain not_due uncertain"
}

expect inventory_of([:restart(2), plane, :restart(0), plane, broken], :last).rounds_with_planes()
  == [0, 4]

// The planes that fill the only stack of a plan, which has three depths. A hole is a dot.
fn stack_cells(events: [Event], keep: Keep, rejected: [Index] = []) -> Text {
  inventory = inventory_of(events, keep, rejected, Plan { ..even_rounds, rounds: 1, depths: 3 })
  cells = List.filled_by(3, depth => inventory.cell(Place { depth }))
  cells.map(cell => if cell is :filled(number, _, _) { "{number}" } else { "." }).join("")
}

const whole: List<Event> = [:restart(0), plane, plane, plane]
const start: List<Event> = [:restart(0), plane]

test stack_cells {
  start + whole + whole + start, :last                => "456"
  start + whole + whole + start, :first               => "123"
  whole + [:restart(0), plane, broken, plane], :last  => "012"
  [plane, plane, :restart(1), plane, plane], :last    => "023"
  [plane, plane, :restart(1), plane, plane], :first   => "013"
  whole + start + [:restart(1), plane, plane], :last  => "012"
  whole + start + [:pause(1, 1), plane, plane], :last => "345"
  start + start + start, :last                        => "2.."
}

// ## Rejected planes

test "a place is only a rejected hole if all its usable takes are rejected" {
  retaken: List<Event> = [plane, plane, :restart(0), plane]
  expect first_cells(retaken, :last, rejected: [2, 1]) == "0 not_due rejected"
  expect first_cells(retaken, :first, rejected: [0]) == "2 not_due 1"
  expect first_cells(retaken, :last, rejected: [0, 2]) == "rejected not_due 1"
}

test "a rejection comes before a hole's other reasons" {
  expect first_cells([plane, :restart(0), :lost(0, 1), plane], :last, rejected: [0])
    == "rejected not_due uncertain"
}

test "rejecting a damaged or an uncertain plane changes nothing" {
  expect first_cells([broken, :lost(0, 1), plane], :last, rejected: [0, 1])
    == "damaged not_due uncertain"
}

test "a rejection moves the whole stack to another pass that has it whole" {
  expect stack_cells(whole + whole + start, :last, rejected: [4]) == "012"
  expect stack_cells(start + whole + whole, :first, rejected: [3]) == "456"
  expect stack_cells(whole + whole + start, :last, rejected: [1, 4, 5]) == "0.2"
}

test "a stack isn't spliced for a rejected plane that no take can replace" {
  expect stack_cells(whole + start, :last, rejected: [2]) == "01."
  expect stack_cells(start + whole, :first, rejected: [2]) == "1.3"
  expect stack_cells(whole + start, :last, rejected: [0, 3]) == ".12"
}

test "if no pass is left whole, each place keeps its usual plane unless that's rejected" {
  expect stack_cells(whole + start + [plane], :last, rejected: [0]) == "312"
  expect stack_cells(start + [plane] + whole, :first, rejected: [2]) == "034"
  expect stack_cells(whole + start, :last, rejected: [0]) == "312"
  expect stack_cells(whole + whole, :last, rejected: [0, 4]) == "315"
  expect stack_cells(whole + whole, :first, rejected: [0, 4]) == "312"
}

test "a rejected usual plane gives way to the last take or the first, whichever pass it's from" {
  expect stack_cells(whole + whole + start, :last, rejected: [1, 3]) == "645"
  expect stack_cells(start + whole + whole, :first, rejected: [1, 5]) == "023"
}
