// What the commands should say of a simulated run. It shares no code with them, and parses nothing:
// it looks for the simulator's own records in the file, and tries every step for every plane.
import ./simulator { Place, Simulator, Statement }

const record_size = 48

// A record that's still in the file, or a gap where some aren't.
data Found {
  statement: Statement,
  pixels_at: Size = 0,
  pixels: List<u8>? = none,  // a plane's original pixels, if they're still in the file too
  // The steps at which the loops could have stood just before it, and just after.
  before: List<Int> = [],
  after: List<Int> = [],
  pass: Size? = none,  // if it's a placed plane
}

pub type Model {
  pub readonly machine: Simulator,
  pub readonly rejected: List<Size> = [],  // planes' numbers, in any order and with repeats
  found: List<Found> = [],
  damage: List<Text> = [],
}

pub fn Model.new(machine: Simulator) -> Model {
  var model = Model { machine }
  model.find_records()
  model.try_steps()
  model.number_passes()
  model
}

// The picks are wrapped to fit the file's planes.
pub fn Model.rejecting(self, picks: [u8]) -> Model {
  count = @planes().size
  Model { ..self, rejected: if count == 0 { [] } else { picks.map(pick => Int(pick) % count) } }
}

fn Model.find_records(edit self) {
  file = copy @machine.file.bytes
  var next_number = 0, next_offset = @machine.setup.header().size
  for number, entry in copy @machine.log {
    written = file[min(entry.offset, file.size)..]
    if not written.starts_with(entry.bytes[..record_size]) { continue }

    if entry.offset > next_offset { @warn(next_offset, "there are bytes that aren't a record") }
    if number != next_number {
      @warn(entry.offset, "records are missing or out of order")
      @found.push(Found { statement: :jump("gap", none, none) })
    }

    if entry.statement is :jump("WHAT", _, _) { @warn(entry.offset, "a record makes no sense") }
    var record = Found { statement: entry.statement, pixels_at: entry.offset + record_size }
    if written.starts_with(entry.bytes) {
      record.pixels = entry.bytes[record_size..]
    } else {
      @warn(record.pixels_at, "a plane's pixels are damaged or cut short")
    }

    @found.push(record)
    next_number = number + 1
    next_offset = entry.offset + entry.bytes.size
  }

  end = @machine.other_file_at else file.size
  if end > next_offset { @warn(next_offset, "there are bytes that aren't a record") }
  if end < file.size {
    @warn(end, "another file's header begins, so the rest isn't read")
  }
}

fn Model.warn(edit self, offset: Int, message: Str) { @damage.push("at byte {offset}, {message}") }

fn can_move(statement: Statement, from: Int, to: Int) -> Bool {
  if statement is :loss(fewest, most) { from + fewest <= to <= from + most } else { to == from + 1 }
}

// Lists the steps that each record can be reached at, and then keeps those that lead on.
fn Model.try_steps(edit self) {
  everywhere = List.filled_by(@machine.places.size + 1, step => Int(step))
  var steps: List<Int> = [0]
  for edit record in @found {
    record.before = steps
    record.after = match record.statement {
      :jump(_, _, to) => everywhere.filter(step => step == (to else step))
      else => everywhere.filter(to => steps.any(from => can_move(record.statement, from, to)))
    }

    steps = record.after
  }

  for edit record in reverse @found {
    record.after = steps
    record.before = record.before.filter(from => match record.statement {
      :jump(_, stood, _) => from == (stood else from)
      else => steps.any(to => can_move(record.statement, from, to))
    })

    steps = record.before
  }
}

fn Model.number_passes(edit self) {
  var previous: Size? = none, pass: Size = 0
  for at in 0..@found.size {
    if @found[at].statement is not :plane or @found[at].before.size != 1 { continue }
    if previous is some(since) and @found[since..at].any(separates_passes) { pass += 1 }
    @found[at].pass = pass
    previous = at
  }
}

fn separates_passes(record: Found) -> Bool {
  record.statement is :jump("RSTR" | "gap" | "WHAT", _, _)
    or (record.statement is :jump("PAUS", some(from), some(to)) and to < from)
    or record.before.is_empty()
}

fn Model.planes(self) -> List<Found> { @found.filter(record => record.statement is :plane) }

// What `label` prints.
pub fn Model.labels(self) -> Text {
  var table = "plane,offset,pixels,status,position,time,color,depth,note\n"
  for number, plane in @planes() {
    condition = if plane.pixels is none { "damaged" } else { "intact" }
    label: Text = match plane.before {
      [] => "uncertain,,,,,the records around it don't add up"
      [step] => "placed,{@machine.cells_of(@machine.places[step])},"
      steps => {
        range = "from {@step_text(steps[0])} to {@step_text(steps[steps.size - 1])}"
        "uncertain,,,,,one of {steps.size} places {range}"
      }
    }

    table.add("{number},{plane.pixels_at},{condition},{label}\n")
  }

  table
}

fn Model.step_text(self, step: Int) -> Text {
  [position, round, color, depth] = @machine.places[step]
  "p{position} t{round} {@machine.setup.colors[color].0} z{depth}"
}

// What every command that does its work prints on standard error.
pub fn Model.warnings(self) -> Text {
  unplaced: List<Text> = match @planes().count(plane => plane.before.size != 1) {
    0 => []
    1 => ["1 plane is uncertain and left unplaced"]
    count => ["{count} planes are uncertain and left unplaced"]
  }

  (@damage + @contradiction_warnings() + unplaced).map(line => "plane-sorter: {line}\n").join("")
}

// A line for each stretch that the loops can't get through, whether or not it has planes.
fn Model.contradiction_warnings(self) -> List<Text> {
  var lines = List<Text>()
  for at, record in @found {
    begins_stretch = at == 0 or @found[at - 1].statement is :jump(_, _, _)
    if begins_stretch and record.before.is_empty() {
      planes = @found[..at].count(each => each.statement is :plane)
      lines.push(
        "after {planes} plane{if planes == 1 { "" } else { "s" }}, the records don't add up"
      )
    }
  }

  lines
}

pub fn Model.exit_code(self) -> u8 {
  if @warnings().is_empty() { 0 } else { 1 }
}

// ## What a cell of a subset holds

// A hole has no plane or pass, and its pixels are zeros.
pub data Cell { status: Text, plane: Size? = none, pass: Size? = none, pixels: List<u8> }

pub fn Model.cell(self, place: Place, keeps_first: Bool) -> Cell {
  zeros = List.filled(@machine.setup.plane_size(), u8(0))
  step = @machine.places.find(place) else return Cell { status: "not_due", pixels: zeros }
  takes = @kept_takes_of(place)
  if takes.is_empty() and not @takes_of(place).is_empty() {
    return Cell { status: "rejected", pixels: zeros }
  }

  whole = takes.filter(each => @has_stack_whole(each.pass, place))
  if whole.is_empty() and not @rejected.is_empty() {
    usual = @rejecting([]).cell(place, keeps_first)
    if takes.has(usual) { return usual }
  }

  choices = if whole.is_empty() { takes } else { whole }
  chosen = if keeps_first { choices.first() } else { choices.last() }
  copy chosen else Cell { status: @reason_for_hole(step), pixels: zeros }
}

// The intact planes that are placed here, in the file's order.
fn Model.takes_of(self, place: Place) -> List<Cell> {
  var takes = List<Cell>()
  for number, plane in @planes() {
    [step] = plane.before else continue
    if @machine.places[step] == place and plane.pixels is some(pixels) {
      takes.push(Cell { status: "filled", plane: number, pass: plane.pass, pixels })
    }
  }

  takes
}

fn Model.kept_takes_of(self, place: Place) -> List<Cell> {
  @takes_of(place).filter(each => not @rejected.any(number => each.plane == number))
}

// Whether the pass took the whole stack, and can still fill each place that any pass can.
fn Model.has_stack_whole(self, pass: Size?, place: Place) -> Bool {
  stack = @machine.places.filter(other => other[..3] == place[..3])
  stack.all(other => @takes_of(other).any(each => each.pass == pass)) and stack.all(other => {
    kept = @kept_takes_of(other)
    kept.is_empty() or kept.any(each => each.pass == pass)
  })
}

// The first row of README.md's table that applies.
fn Model.reason_for_hole(self, step: Int) -> Str {
  planes = @planes()
  if planes.any(plane => plane.before.size > 1 and plane.before.has(step)) { return "uncertain" }
  if @is_contradicted(step) { return "contradicted" }
  if planes.any(plane => plane.before == [step]) { return "damaged" }
  if @is_surely_lost(step) { return "lost" }
  if @is_jumped_over(step, "SKIP") { return "skipped" }
  if @is_jumped_over(step, "PAUS") { return "paused" }
  "unrecorded"
}

// Whether the step is between the two ends of a stretch that the loops can't get through, or its
// planes and losses could reach the step from one of those ends.
fn Model.is_contradicted(self, step: Int) -> Bool {
  var start: Int? = 0, reach = 0, is_stuck = false
  for record in @found {
    is_stuck = record.before.is_empty()
    match record.statement {
      :plane => reach += 1
      :loss(_, most) => reach += most
      :jump(_, from, to) => {
        if is_stuck and is_near(step, start, from, reach) { return true }
        (start, reach, is_stuck) = (to, 0, false)
      }
    }
  }

  is_stuck and is_near(step, start, none, reach)
}

fn is_near(step: Int, start: Int?, end: Int?, reach: Int) -> Bool {
  (start else step) <= step < (end else step + 1)
    or (start is some(later) and end is some(earlier) and earlier <= step < later)
    or (start is some(first) and 0 <= step - first < reach)
    or (end is some(next) and 0 < next - step <= reach)
}

// Whether some losses in a row began by this step and ended after it, however the run went.
fn Model.is_surely_lost(self, step: Int) -> Bool {
  @found.split_where(record => record.statement is not :loss(_, _)).any(losses => {
    losses.first()?.before.max() is some(latest_start)
      and losses.last()?.after.min() is some(earliest_end)
      and latest_start <= step < earliest_end
  })
}

fn Model.is_jumped_over(self, step: Int, kind: Str) -> Bool {
  @found.any(record => {
    record.statement is :jump(its_kind, some(from), some(to))
      and its_kind == kind
      and from <= step < to
  })
}
