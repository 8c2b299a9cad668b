// A microscope that runs real loops, is interrupted, and remembers where it took each plane.
import random
import ./microscope { Setup, Writer }

type OneToThree = Int where 1 <= it <= 3
pub type OneToFive = Int where 1 <= it <= 5

// Each color's period and first round.
type Rhythms = List<(OneToThree, Few)> where 1 <= it.size <= 3

// A header for a generated run. The seed chooses the order of the loops and the planes' shape.
pub data Design {
  seed: u16,
  positions: OneToThree,
  rounds: OneToFive,
  depths: OneToThree,
  rhythms: Rhythms,
}

pub fn Design.setup(self) -> Setup {
  var order = copy "TPCZ".bytes, dice = random.new(@seed)
  dice.shuffle(edit order)

  // Some planes are smaller than a record, and some can hide several.
  (width, height, pixel_size) = [(1, 1, 1), (3, 1, 2), (8, 4, 2), (5, 9, 4)][dice.below(4)]

  // The first color is due at least once, and the others may never be.
  colors = List.filled_by(@rhythms.size, index => {
    (period, first_round) = @rhythms[index]
    (copy ["phase", "GFP", "DAPI"][index], u32(period), u32(first_round % (@rounds + index)))
  })

  Setup {
    width: u16(width),
    height: u16(height),
    pixel_size: u8(pixel_size),
    order: order.utf8_lossy(),
    positions: u32(@positions),
    rounds: u32(@rounds),
    depths: u32(@depths),
    colors,
  }
}

pub type Few = Int where 0 <= it <= 5

pub type Action =
  | take_planes(Few)
  | lose(Few)
  | lose_vaguely(Few, slack: Few?)
  | lose_silently(OneToFive)
  | go_back_silently(OneToFive)
  | mark
  | pause(resume_at: u8)
  | skip
  | restart(at: u8)
  | crash_and_restart(unwritten: u8, at: u8)  // while it writes a plane
  | tear_and_restart(unwritten: u8, at: u8)   // while it writes whatever came last
  | write_junk(OneToFive)
  | write_nonsense

// A place is its position, round, color and depth.
pub type Place = [u32; 4]

// What a record says. A step is an index into the simulator's list of places.
pub type Statement =
  | plane
  | loss(fewest: Int, most: Int)
  | jump(kind: Text, from: Int?, to: Int?)  // where the loops stood and went on, if it tells

// A record as it was meant to be written, with any pixels, before the file was damaged.
pub data Entry { offset: Size, bytes: List<u8>, statement: Statement }

pub type Simulator {
  pub readonly setup: Setup,
  pub readonly places: List<Place>,
  next: Size = 0,
  pub file: Writer,
  pub readonly log: List<Entry> = [],
  // For each move that wasn't recorded, how many records came before it.
  silent_moves: List<Size> = [],
  // The place of the pixels at each offset, as it's written in CSV.
  pub truth: Map<Text, Text> = Map(),
  pub readonly other_file_at: Size? = none,
}

pub fn Simulator.new(setup: Setup) -> Simulator {
  Simulator { setup, places: run_loops(setup), file: Writer(setup) }
}

fn field_of(letter: u8) -> Size { "PTCZ".find(letter) else panic("unknown loop") }

fn run_loops(setup: Setup) -> List<Place> {
  sizes = [setup.positions, setup.rounds, u32(setup.colors.size), setup.depths]
  var places: List<Place> = [[0; 4]]
  for field in setup.order.bytes.map(field_of) {
    places = places.flat_map(outer => List.filled_by(sizes[field], index => {
      var inner = outer
      inner[field] = u32(index)
      inner
    }))
  }

  places.filter(place => {
    (_, period, first_round) = setup.colors[place[2]]
    place[1] >= first_round and place[1] % period == first_round % period
  })
}

pub fn Simulator.act(edit self, action: Action) {
  goes_back = action is :restart(_) | :tear_and_restart(_, _) | :go_back_silently(_)
  if @next == @places.size and not goes_back { return @jump("DONE", [], from: @next, to: @next) }

  match action {
    :take_planes(count) => for _ in 0..min(count, @places.size - @next) { @take_plane() }
    :lose(count) => @lose(count, 0)
    :lose_vaguely(count, slack) => @lose(count, slack)
    :lose_silently(count) => @move_silently(count)
    :go_back_silently(count) => @move_silently(-count)
    :mark => @jump("MARK", @places[@next], from: @next, to: @next)
    :pause(resume_at) => {
      resumed = Int(resume_at) % @places.size
      @jump("PAUS", @places[@next][..] + @places[resumed][..], from: @next, to: resumed)
    }
    :skip => @skip_position()
    :restart(at) => @restart(at)
    :crash_and_restart(unwritten, at) => {
      @take_plane()
      @tear(unwritten)
      @restart(at)
    }
    :tear_and_restart(unwritten, at) => {
      @tear(unwritten)
      @restart(at)
    }
    :write_junk(count) => @file.bytes.extend("MREC?".repeat(count * count))
    :write_nonsense => @jump("WHAT", [], from: none, to: none)
  }
}

// Changes a byte somewhere after the header.
pub fn Simulator.spoil(edit self, at: u16) {
  header_size = @setup.header().size
  if @file.bytes.size == header_size { return }
  @file.bytes[header_size + Int(at) % (@file.bytes.size - header_size)] ^= 0x55
}

// Cuts the last record or its pixels short, but leaves at least a byte.
pub fn Simulator.tear(edit self, unwritten: u8) {
  last = @log.last() else return
  @file.bytes.truncate(last.offset + last.bytes.size - Int(unwritten) % last.bytes.size)
}

// Joins another file on to the end of this one. Nothing in it is part of this run.
pub fn Simulator.append(edit self, other_file: [u8]) {
  @other_file_at = @file.bytes.size
  @file.bytes.extend(other_file)
}

// Whether the loops' moves in a plane's stretch were all recorded. If they weren't, the record that
// ends the stretch can reveal that only if it says where the loops stood.
pub type Counting = right | revealed_wrong | secretly_wrong

// The plane is given by the offset of its pixels, as it's written in CSV.
pub fn Simulator.counting_at(self, offset: Str) -> Counting {
  at = @log.find_where(entry => "{entry.offset + 48}" == offset) else panic("no plane is there")
  start = (@log[..at].find_last_where(entry => entry.statement is :jump(_, _, _)) else -1) + 1
  end = at + (@log[at..].find_where(entry => entry.statement is :jump(_, _, _)) else @log.size - at)
  if not @silent_moves.any(moved => start <= moved <= end) { return :right }
  if @log.get(end)?.statement is some(:jump(_, some(_), _)) {
    :revealed_wrong
  } else {
    :secretly_wrong
  }
}

// Whether some record says that the loops stood elsewhere than the records before it put them.
// It's for runs whose recorded losses are all counted.
pub fn Simulator.has_revealed_move(self) -> Bool {
  var counted = 0
  for entry in @log {
    match entry.statement {
      :plane => counted += 1
      :loss(fewest, _) => counted += fewest
      :jump(_, from, to) => {
        if (from else counted) != counted { return true }
        counted = to else counted
      }
    }
  }

  false
}

// A place as it's written in CSV.
pub fn Simulator.cells_of(self, place: Place) -> Text {
  [position, round, color, depth] = place
  "{position},{round},{@setup.colors[color].0},{depth}"
}

fn Simulator.take_plane(edit self) {
  offset = @file.bytes.size
  @truth["{offset + 48}"] = @cells_of(@places[@next])
  @file.take_planes(1)
  @remember(offset, :plane)
  @next += 1
}

// With no slack given, the microscope has no idea how many planes it lost.
fn Simulator.lose(edit self, wanted: Few, slack: Few?) {
  count = min(wanted, @places.size - @next)
  @next += count
  (fewest, most) = match slack {
    some(margin) => (max(count - margin, 0), count + margin)
    none => (0, 0xffff_ffff)
  }

  @record("LOST", [u32(fewest), u32(most)], :loss(fewest, most))
}

fn Simulator.move_silently(edit self, steps: Int) {
  @silent_moves.push(@log.size)
  @next = (@next + steps).clamp(0, @places.size)
}

fn Simulator.skip_position(edit self) {
  here = @places[@next]
  fixed = @setup.order.bytes[..@setup.order.find_or_end('P') + 1].map(field_of)
  var end = @next
  while @places.get(end) is some(place) and fixed.all(field => place[field] == here[field]) {
    end += 1
  }

  @jump("SKIP", here, from: @next, to: end)
}

fn Simulator.restart(edit self, at: u8) {
  resumed = Int(at) % @places.size
  @jump("RSTR", @places[resumed], from: none, to: resumed)
}

fn Simulator.jump(edit self, kind: Str, fields: [u32], from: Int?, to: Int?) {
  @record(kind, fields, :jump(kind, from, to))
  @next = to else @next
}

fn Simulator.record(edit self, kind: Str, fields: [u32], statement: Statement) {
  offset = @file.bytes.size
  @file.record(kind, fields)
  @remember(offset, statement)
}

fn Simulator.remember(edit self, offset: Size, statement: Statement) {
  @log.push(Entry { offset, bytes: @file.bytes[offset..], statement })
}
