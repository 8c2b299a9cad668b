type Few = Int where 1 <= it <= 4
type Rhythms = List<(Few, Few)> where 1 <= it.size <= 3

fn all_orders() -> List<LoopOrder> {
  var orders = List<LoopOrder>()
  for code in 0..256 {
    axes = [1, 4, 16, 64].map(weight => Axis.all[code / weight % 4])
    if LoopOrder.of(axes) is some(order) { orders.push(order) }
  }

  orders
}

expect all_orders().size == 24

// The model: runs four real loops, and lists the places where a plane is taken.
fn run_loops(plan: Plan) -> List<Place> {
  sizes = [plan.positions, plan.rounds, plan.colors.size, plan.depths]
  var counters: List<[Int; 4]> = [[0; 4]]
  for axis in plan.order {
    counters = counters.flat_map(outer => List.filled_by(sizes[Int(axis)], index => {
      var inner = outer
      inner[Int(axis)] = index
      inner
    }))
  }

  places = counters.map(at => Place { position: at[0], time: at[1], color: at[2], depth: at[3] })
  places.filter(place => {
    color = plan.colors[place.color]
    var round: Int = color.first_round
    while round < place.time { round += color.period }
    round == place.time
  })
}

test "steps agree with real loops, in every order" (
  positions: Few,
  rounds: Few,
  depths: Few,
  rhythms: Rhythms,
) {
  colors = rhythms.map(((period, start)) => Color { name: "any", period, first_round: start - 1 })
  for order in all_orders() {
    plan = Plan { order, positions, rounds, colors, depths }
    places = run_loops(plan)
    expect plan.total_steps() == places.size

    outer_axes = order[..(order.find(:position) else panic("an order has every axis")) + 1]
    for step, place in places {
      expect plan.place_of(step) == place
      expect plan.step_of(place) == step

      skipped = places[step..].count(later => {
        outer_axes.all(axis => later.along(axis) == place.along(axis))
      })

      expect plan.step_after_position(place) == step + skipped
    }
  }
}

fn time_lapse(rounds: Count) -> Plan {
  Plan {
    order: [:time, :position, :color, :depth],
    positions: 2,
    rounds,
    colors: [Color { name: "phase" }, Color { name: "GFP", period: 3, first_round: 1 }],
    depths: 5,
  }
}

test "a place that isn't due has no step" {
  place = each(
    Place { color: 1 },
    Place { color: 1, time: 2 },
    Place { position: 2 },
    Place { time: 9 },
    Place { color: 2 },
    Place { depth: 5 },
  )
  expect time_lapse(9).step_of(place) is none
}

test "billions of rounds are counted without being listed" {
  plan = time_lapse(0xffff_ffff)
  expect is_countable(2, 0xffff_ffff, 2, 5)
  expect plan.total_steps() == 57_266_230_600
  expect plan.place_of(57_266_230_599) == Place { position: 1, time: 0xffff_fffe, depth: 4 }
  expect not is_countable(2, 0xffff_ffff, 2, 0xffff_ffff)
}
