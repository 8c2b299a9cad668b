// A microscope that runs real loops, is interrupted, and remembers where it took each plane.
import random
import ./microscope { Setup, Writer }

type OneToThree = Int where 1 <= it <= 3
type OneToFive = Int where 1 <= it <= 5

// Each color's period and first round.
type Rhythms = List<(OneToThree, Few)> where 1 <= it.size <= 3

// A header for a generated run. The seed chooses the order of the loops and the planes' shape.
pub data Design {
  seed: u16,
  positions: OneToThree,
  rounds: OneToFive,
  depths: OneToThree,
  rhythms: Rhythms,
}

pub fn Design.setup(self) -> Setup {
  var order = copy "TPCZ".bytes, dice = random.new(@seed)
  dice.shuffle(edit order)

  // Some planes are smaller than a record, and some can hide several.
  (width, height, pixel_size) = [(1, 1, 1), (3, 1, 2), (8, 4, 2), (5, 9, 4)][dice.below(4)]

  // The first color is due at least once, and the others may never be.
  colors = List.filled_by(@rhythms.size, index => {
    (period, first_round) = @rhythms[index]
    (copy ["phase", "GFP", "DAPI"][index], u32(period), u32(first_round % (@rounds + index)))
  })

  Setup {
    width: u16(width),
    height: u16(height),
    pixel_size: u8(pixel_size),
    order: order.utf8_lossy(),
    positions: u32(@positions),
    rounds: u32(@rounds),
    depths: u32(@depths),
    colors,
  }
}

pub type Few = Int where 0 <= it <= 5

pub type Action =
  | take_planes(Few)
  | lose(Few)
  | lose_vaguely(Few, slack: Few?)
  | mark
  | pause(resume_at: u8)
  | skip
  | restart(at: u8)
  | crash_and_restart(unwritten: u8, at: u8)

// A place is its position, round, color and depth.
type Place = [u32; 4]

pub type Simulator {
  pub readonly setup: Setup,
  places: List<Place>,
  next: Size = 0,
  pub file: Writer,
  // The place of the pixels at each offset, as it's written in CSV.
  pub truth: Map<Text, Text> = Map(),
}

pub fn Simulator.new(setup: Setup) -> Simulator {
  Simulator { setup, places: run_loops(setup), file: Writer(setup) }
}

fn field_of(letter: u8) -> Size { "PTCZ".find(letter) else panic("unknown loop") }

fn run_loops(setup: Setup) -> List<Place> {
  sizes = [setup.positions, setup.rounds, u32(setup.colors.size), setup.depths]
  var places: List<Place> = [[0; 4]]
  for field in setup.order.bytes.map(field_of) {
    places = places.flat_map(outer => List.filled_by(sizes[field], index => {
      var inner = outer
      inner[field] = u32(index)
      inner
    }))
  }

  places.filter(place => {
    (_, period, first_round) = setup.colors[place[2]]
    place[1] >= first_round and place[1] % period == first_round % period
  })
}

pub fn Simulator.act(edit self, action: Action) {
  if @next == @places.size and action is not :restart(_) { return @file.record("DONE") }

  match action {
    :take_planes(count) => for _ in 0..min(count, @places.size - @next) { @take_plane() }
    :lose(count) => @lose(count, 0)
    :lose_vaguely(count, slack) => @lose(count, slack)
    :mark => @file.record("MARK", @places[@next])
    :pause(resume_at) => {
      paused_at = copy @places[@next][..]
      @next = Int(resume_at) % @places.size
      @file.record("PAUS", paused_at + @places[@next][..])
    }
    :skip => @skip_position()
    :restart(at) => @restart(at)
    :crash_and_restart(unwritten, at) => {
      start = @file.bytes.size
      @take_plane()
      @file.bytes.truncate(@file.bytes.size - Int(unwritten) % (@file.bytes.size - start))
      @restart(at)
    }
  }
}

fn Simulator.take_plane(edit self) {
  [position, round, color, depth] = @places[@next]
  @truth["{@file.bytes.size + 48}"] = "{position},{round},{@setup.colors[color].0},{depth}"
  @file.take_planes(1)
  @next += 1
}

// With no slack given, the microscope has no idea how many planes it lost.
fn Simulator.lose(edit self, wanted: Few, slack: Few?) {
  count = min(wanted, @places.size - @next)
  @next += count
  match slack {
    some(margin) => @file.record("LOST", [u32(max(count - margin, 0)), u32(count + margin)])
    none => @file.record("LOST", [0, 0xffff_ffff])
  }
}

fn Simulator.skip_position(edit self) {
  here = @places[@next]
  @file.record("SKIP", here)
  fixed = @setup.order.bytes[..@setup.order.find_or_end('P') + 1].map(field_of)
  while @places.get(@next) is some(place) and fixed.all(field => place[field] == here[field]) {
    @next += 1
  }
}

fn Simulator.restart(edit self, at: u8) {
  @next = Int(at) % @places.size
  @file.record("RSTR", @places[@next])
}
