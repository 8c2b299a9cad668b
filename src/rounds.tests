fn Rounds.listed(self) -> List<Index> {
  var rounds = List<Index>()
  @visit(round => rounds.push(round))
  rounds
}

// Each color is its period and its first round.
fn due_rounds(rhythms: [(Int, Int)], last: Index) -> List<Index> {
  colors = rhythms.map(((period, first_round)) => Color { name: "GFP", period, first_round })
  Rounds.due(colors, last).listed()
}

test due_rounds {
  [(1, 0)], 0                               => [0]
  [(3, 1)], 9                               => [1, 4, 7]
  [(3, 0), (2, 0), (3, 0)], 9               => [0, 2, 3, 4, 6, 8, 9]
  [(1, 7), (5, 1), (1, 20)], 8              => [1, 6, 7, 8]
  [(2_000_000_000, 1)], 0xffff_fffe         => [1, 2_000_000_001, 4_000_000_001]
  [(0xffff_ffff, 0xffff_fffe)], 0xffff_fffe => [0xffff_fffe]
}

test "the least count is never above the count" (rhythms: List<(u8, u8)>, last: u8) {
  colors =
    rhythms.map(((gap, first_round)) => Color { name: "GFP", period: Int(gap) + 1, first_round })
  due = Rounds.due(colors, last)
  expect due.least_count() <= due.count() and due.count() == due.listed().size
}
