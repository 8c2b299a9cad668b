// The indexes that a researcher picks along one axis, or of planes, written as in 0,4-6,10-30/5.
import ./plan { Count, Index }

// Ranges aren't expanded, so that a mistyped one can be refused before it uses any memory.
pub type Picks { ranges: List<Range> }

type Range { first: Index, last: Index, stride: Count = 1 } where first <= last

pub Picks is Shown, FromText {
  misfit = "must be like 3, 0-9, 0-20/5 or 1,4-6"

  fn text(self) -> Text {
    @ranges.map(range => "{range.first}-{range.last}/{range.stride}").join(",")
  }

  fn read(text: Str) -> Picks? {
    var ranges = List<Range>()
    for part in text.split(',') { ranges.push(try parse_range(part)) }
    Picks { ranges }
  }
}

fn parse_range(text: Str) -> Range? {
  (start, rest) = text.cut('-')
  (end, stride) = (rest else start).cut('/')
  first = try Index.of(try start.to_u64())
  last = try Index.of(try end.to_u64())
  if first > last { return none }
  Range { first, last, stride: try Count.of(try (stride else "1").to_u64()) }
}

pub fn Picks.up_to(last: Index) -> Picks { Picks { ranges: [Range { first: 0, last }] } }

pub fn Picks.listed(indexes: [Index]) -> Picks {
  Picks { ranges: indexes.map(index => Range { first: index, last: index }) }
}

// One after another, or none if there are none.
pub fn Picks.joined(parts: [Picks]) -> Picks? {
  if parts.is_empty() { return none }
  Picks { ranges: parts.flat_map(part => copy part.ranges) }
}

pub fn Picks.count(self) -> Int {
  @ranges.sum(range => (range.last - range.first) / range.stride + 1)
}

pub fn Picks.are_below(self, limit: Int) -> Bool { @ranges.all(range => range.last < limit) }

pub fn Picks.has(self, index: Int) -> Bool { @ranges.any(range => range.has(index)) }

// Whether each index below `limit` is picked. With many ranges, it's much quicker than `has`.
pub fn Picks.flags(self, limit: Size) -> List<Bool> {
  require @are_below(limit)
  claim result.size == limit and every index in 0..limit { result[index] == @has(index) }

  var flags = List.filled(limit, false)
  @visit(index => flags[index] = true)
  flags
}

// Visits the indexes in the order that they were picked.
pub fn Picks.visit<E>(self, visitor: fn(Index) fails E) {
  for range in @ranges {
    for index in range.first..=range.last by range.stride { visitor(index) }
  }
}

// The picks that are among `allowed`, which is in ascending order.
pub fn Picks.only(self, allowed: [Index]) -> Picks {
  Picks.listed(@ranges.flat_map(range => allowed.filter(index => range.has(index))))
}

fn Range.has(self, index: Int) -> Bool {
  claim result
    == (index <= @last and any strides in 0..=index { index == @first + strides * @stride })

  @first <= index <= @last and (index - @first) % @stride == 0
}
