// The nested loops that a file's header describes.
//
// The loops visit *places*. A *step* numbers the places that are due, from 0, in the order that the
// microscope takes them. Steps are worked out by arithmetic and never listed, since a run that's
// meant to go on until someone stops it may plan billions of rounds.
part plan_proof

pub type Index = Int where 0 <= it <= 0xffff_ffff
pub type Count = Int where 1 <= it <= 0xffff_ffff
pub type Step = Size

pub type Axis = position | time | color | depth

pub data Place { position: Index = 0, time: Index = 0, color: Index = 0, depth: Index = 0 }

pub fn Place.along(self, axis: Axis) -> Index {
  match axis {
    :position => @position
    :time => @time
    :color => @color
    :depth => @depth
  }
}

fn Place.moved(self, axis: Axis, to: Index) -> Place {
  match axis {
    :position => Place { ..self, position: to }
    :time => Place { ..self, time: to }
    :color => Place { ..self, color: to }
    :depth => Place { ..self, depth: to }
  }
}

// The depths of one position, round and color.
pub data Stack { position: Index, time: Index, color: Index }

pub fn Place.stack(self) -> Stack { Stack { position: @position, time: @time, color: @color } }

pub fn Stack.at(self, depth: Index) -> Place {
  Place { position: @position, time: @time, color: @color, depth }
}

// A color is due in `first_round`, and every `period` rounds after that.
pub data Color { name: Text, period: Count = 1, first_round: Index = 0 }

fn Color.is_due(self, round: Index) -> Bool {
  claim result == any periods in 0..=round { round == @first_round + periods * @period }

  round >= @first_round and (round - @first_round) % @period == 0
}

// The first round, from this one on, in which the color is due.
pub fn Color.next_due(self, from: Int) -> Int {
  claim result >= from
  claim every round: Index {
    if from <= round <= result { @is_due(round) == (round == result) }
  }

  @first_round + max(from - @first_round, 0).round_up(@period)
}

pub fn Color.rounds_due_before(self, round: Index) -> Index {
  if round <= @first_round { 0 } else { (round - @first_round - 1) / @period + 1 }
}

// The outermost loop comes first.
pub type LoopOrder = List<Axis> where it.size == 4 and Axis.all.all(axis => it.has(axis))

pub data Plan { order: LoopOrder, positions: Count, rounds: Count, colors: Colors, depths: Count }
  where is_countable(positions, rounds, u8(colors.size), depths)

// Whether every step of such loops fits in a Step.
pub fn is_countable(positions: Count, rounds: Count, colors: u8, depths: Count) -> Bool {
  i128(positions) * rounds * depths * colors <= Size.largest()
}

pub type Colors = List<Color> where 1 <= it.size <= 255

pub fn Plan.extent(self, axis: Axis) -> Count {
  match axis {
    :position => @positions
    :time => @rounds
    :color => @colors.size
    :depth => @depths
  }
}

// Whether an uninterrupted run takes a plane at this place.
pub fn Plan.is_due(self, place: Place) -> Bool {
  place.position < @positions
    and place.time < @rounds
    and place.color < @colors.size
    and place.depth < @depths
    and @colors[place.color].is_due(place.time)
}

pub fn Plan.total_steps(self) -> Step {
  claim never panics

  outermost = @order[0]
  @steps_before(Place {}.moved(outermost, @extent(outermost)))
}

pub fn Plan.step_of(self, place: Place) -> Step? {
  claim never panics
  claim if result is some(step) { step < @total_steps() }

  if not @is_due(place) { return none }
  proof total_grows(self, @colors.size, place, Place {}.moved(@order[0], @extent(@order[0])))
  @steps_before(place)
}

// Every step has a place, so the numbering has no gaps.
pub fn Plan.place_of(self, step: Step) -> Place {
  require step < @total_steps()
  claim never panics
  claim @step_of(result) == step

  // Each loop, from the outside in, is turned as far as it goes without passing the step.
  var place = Place {}
  proof nothing_before_start(self, @colors.size)
  for level, axis in @order {
    invariant @is_inside(place) and @is_start(level, place)
    invariant @steps_to(place) <= step < @steps_through(level, place)

    turns = @extent(axis).partition_point(index => @steps_before(place.moved(axis, index)) <= step)
    place = place.moved(axis, turns - 1)
    proof next_turn_follows(self, @colors.size, level, place)
  }

  place
}

// The step at which the loops go on if the rest of this turn of the position loop is skipped.
pub fn Plan.step_after_position(self, place: Place) -> Step {
  require @is_due(place)
  claim never panics
  claim @step_of(place) is some(start) and start < result <= @total_steps()

  // What's passed over is the rest of this turn, and nothing else.
  claim every other: Place {
    if @step_of(other) is some(step) {
      (step < result) == (@comes_before(0, other, place) or @share_position_turn(other, place))
    }
  }

  // So a skip never takes a plane away from another position.
  claim every other: Place {
    if @step_of(place) is some(start) and @step_of(other) is some(step) and start <= step < result {
      other.position == place.position
    }
  }

  var next = Place { position: place.position + 1 }
  for level, axis in @order {
    invariant @holds_position(level) and @copies_outer_loops(level, place, next)

    if axis == :position { break }
    next = next.moved(axis, place.along(axis))
  }

  proof skip_ends_with_turn(self, place, next)
  @steps_before(next)
}

// Counts the due places that the loops reach before this one, which needn't be due itself.
fn Plan.steps_before(self, place: Place) -> Step {
  proved require @is_reached(place)
  claim never panics
  claim result == @counted_for_colors(@colors.size, place)

  var steps = 0
  for color in 0..@colors.size {
    invariant steps == @counted_for_colors(color, place)

    proof total_fits(self, color + 1, place)
    steps += @color_steps_before(color, place)
  }

  steps
}

// One color's places form a full grid, so counting them is like reading a number that has a digit
// for each loop. Inner loops count only during a turn in which the color is taken.
fn Plan.color_steps_before(self, color: Index, place: Place) -> Int {
  require color < @colors.size
  proved require @is_reached(place)
  claim never panics
  claim result == @counted(color, 0, place)

  var steps = 0, steps_per_turn = 1
  for level, axis in reverse @order {
    invariant steps == @counted(color, level, place) and steps_per_turn == @grid_size(color, level)

    proof count_fits_grid(self, color, level, place)
    proof grid_fits(self, color, level)
    index = place.along(axis)
    within_turn = if @has_turn(color, axis, index) { steps } else { 0 }
    steps = @turns_before(color, axis, index) * steps_per_turn + within_turn
    steps_per_turn *= @turns_before(color, axis, @extent(axis))
  }

  steps
}

// Whether a color is taken in this turn of a loop.
fn Plan.has_turn(self, color: Index, axis: Axis, index: Index) -> Bool {
  match axis {
    :position | :depth => true
    :time => @colors[color].is_due(index)
    :color => index == color
  }
}

// In how many of a loop's earlier turns a color is taken.
fn Plan.turns_before(self, color: Index, axis: Axis, index: Index) -> Index {
  match axis {
    :position | :depth => index
    :time => @colors[color].rounds_due_before(index)
    :color => if color < index { 1 } else { 0 }
  }
}
