// The runs that the generated tests draw, and what a simulated microscope makes of them.
import ../simulator { Action, Design, Simulator }

pub fn simulated_run(design: Design, actions: [Action]) -> Simulator {
  var machine = Simulator(design.setup())
  for action in actions { machine.act(action) }
  machine
}

pub data Run { design: Design, actions: List<Action>, spoiled_bytes: List<u16>, unwritten: u8? }

pub fn Run.simulate(self) -> Simulator {
  var machine = simulated_run(@design, @actions)
  if @unwritten is some(count) { machine.tear(count) }
  for at in @spoiled_bytes.first_items(3) { machine.spoil(at) }
  machine
}

// A `Run` seldom takes a stack twice. These go over a small plan again and again.
pub data Attempt { planes: u8, mishap: Action?, restart_at: u8? }
pub type Attempts = List<Attempt> where 2 <= it.size <= 4
pub type SmallDesign = Design where it.positions <= 2 and it.rounds <= 3 and it.depths >= 2

pub fn retaken_run(design: Design, attempts: Attempts) -> Simulator {
  var machine = Simulator(design.setup())
  for attempt in attempts {
    for _ in 0..=Int(attempt.planes) % machine.places.size { machine.act(:take_planes(1)) }
    if attempt.mishap is some(action) { machine.act(action) }
    machine.act(:take_planes(1))
    machine.act(:restart(attempt.restart_at else 0))
  }

  machine
}
