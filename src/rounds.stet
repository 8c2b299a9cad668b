// The rounds of a subset.
import ./picks { Picks }
import ./plan { Color, Index }

// Due rounds aren't listed, since a late plane may have billions before it.
pub type Rounds =
  | picked(Picks)
  | due(colors: List<Color>, last: Index)  // those in which any of the colors is due, in order

pub fn Rounds.visit<E>(self, visitor: fn(Index) fails E) {
  match self {
    :picked(picks) => picks.visit(visitor)
    :due(colors, last) => {
      var from = 0
      while first_due(colors, from) is some(round) and round <= last {
        visitor(round)
        from = round + 1
      }
    }
  }
}

// The first round, from this one on, in which any of the colors is due.
fn first_due(colors: [Color], from: Int) -> Int? { colors.map(color => color.next_due(from)).min() }

pub fn Rounds.count(self) -> Int {
  if self is :picked(picks) { return picks.count() }
  var count = 0
  @visit(_ => count += 1)
  count
}

// There are at least this many. Unlike `count`, it's quick however many there are.
pub fn Rounds.least_count(self) -> Int {
  match self {
    :picked(picks) => picks.count()
    :due(colors, last) => colors.map(color => color.rounds_due_before(last + 1)).max() else 0
  }
}
