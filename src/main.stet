// The command line, the messages and the exit codes.
import cli
import error
import file_trees
import io
import sockets
import ./choice { Keep }
import ./extract { ArrayTooLarge }
import ./header { InvalidHeader }
import ./info
import ./inventory { Inventory }
import ./labels { Plane }
import ./movies { Movie, MovieTooLarge }
import ./picks { Picks }
import ./plan { Plan }
import ./recording { Recording }
import ./rejections { Rejections, UnknownPlane }
import ./request { InvalidRequest, Request, select, select_each_position }
import ./summary
import ./tables
import ./warnings

// Works out the position, time, color and depth of every plane in an interrupted microscope file.
type Command =
  | info(file: cli.File)   // describe the loops and the interruptions
  | label(file: cli.File)  // print each plane's label, as CSV
  // write a subset and its map to a new folder
  | extract(file: cli.File, folder: cli.File, Extract)

data Extract {
  position: List<Picks>,  // which positions, from 0, as in 3, 0-9, 0-20/5 or 1,4-6 (default: all)
  time: List<Picks>,      // which rounds (default: up to the last that has a plane)
  color: List<Text>,      // which color (default: all)
  depth: List<Picks>,     // which depths (default: all)
  complete: Bool,         // keep only rounds that have all their due planes, and no mixed stack
  keep: Keep = :last,     // which take to use of a stack or a place that was taken again
  reject: List<Picks>,    // which planes to leave out, by their numbers in `label`
  format: Format = :npy,  // one NumPy array, or a TIFF for each position, to open in Fiji
}

type Format = npy | tiff

Command is cli.Cli

Extract is cli.Cli {
  position as "-p --position LIST"
  time as "-t --time LIST"
  color as "-c --color NAME"
  depth as "-z --depth LIST"
  keep as "--keep"
  reject as "--reject LIST"
  format as "--format"
}

const exit_with_warnings: u8 = 1
const exit_failed: u8 = 2

// Syncing or removing many gigabytes can be slow. A second Ctrl-C doesn't wait.
const time_to_clean_up = 1m

fn main() -> u8 {
  command = cli.read<Command>("plane-sorter") catch e { return cli.report(e) }
  run(command) catch failure {
    match failure {
      InvalidHeader(reason) => complain(reason.message)
      UnknownPlane(reason) => complain(reason.message())
      InvalidRequest(reason) => complain(reason.message())
      ArrayTooLarge(reason) => complain(reason.message())
      MovieTooLarge(reason) => complain(reason.message())
      io.Error(e) => complain(e.unquoted())
      error.Error(e) => complain("can't write the subset: {e.detail()}")
    }

    exit_failed
  }
}

fn run(command: Command) -> u8 {
  // The only thing written is a folder that appears all at once, and the files in it.
  claim never uses files except [
    files.read,
    file_trees.save_tree_with,
    file_trees.TreeWriter.add_file,
  ]

  // Whatever the format, that folder never takes the place of something else.
  claim before file_trees.save_tree_with(_, given, _) { not given.replace_target }

  file = match command {
    :info(input) | :label(input) | :extract(input, _, _) => io.open(input.path())
  }

  match file.stat().kind {
    :file => {}
    :folder => fail file.error(:is_folder)
    else => fail file.error(:not_file)  // A pipe can't be read twice.
  }

  recorded = recording.load(file)
  planes = labels.label_planes(recorded.events, recorded.header.plan.total_steps())
  var complaints = warnings.about_file(recorded, planes)
  match command {
    :info(_) => print_lines(info.describe(recorded, planes))
    :label(_) => print_labels(recorded.header.plan, planes)
    :extract(_, folder, options) => {
      summary_lines = extract_subset(file, recorded, planes, options, folder.path())
      print_lines(summary_lines) catch e {
        complaints.push("the subset was written, but its summary wasn't: {e.unquoted()}")
      }
    }
  }

  for complaint in complaints { complain(complaint) }
  if complaints.is_empty() { 0 } else { exit_with_warnings }
}

// Unlike Console.print, this fails if the output is lost.
fn print_lines(lines: [Text]) {
  io.with_stdout(add => for line in lines { add("{line}\n") })
}

fn print_labels(loops: Plan, planes: [Plane]) {
  io.with_stdout(add => {
    add(tables.label_columns)
    for number, plane in planes { add(tables.label_row(loops, number, plane)) }
  })
}

// Returns a summary of what it wrote.
fn extract_subset(
  file: io.File,
  recorded: Recording,
  take planes: List<Plane>,
  options: Extract,
  folder: Path,
) -> List<Text> {
  proved require labels.are_passes_in_order(planes)

  rejected = Rejections(Picks.joined(options.reject), planes.size)
  inventory = Inventory(recorded.header.plan, recorded.events, planes, options.keep, rejected)
  request = Request {
    positions: Picks.joined(options.position),
    rounds: Picks.joined(options.time),
    colors: options.color,
    depths: Picks.joined(options.depth),
    only_complete_rounds: options.complete,
  }

  shape = recorded.header.shape
  match options.format {
    :npy => {
      subset = select(request, inventory)
      until_interrupted(() => extract.save_array(folder, file, shape, inventory, subset))
      summary.of_array(inventory, subset)
    }
    :tiff => {
      subsets = select_each_position(request, inventory)
      movies = subsets.map((position, subset) => Movie(position, subset, shape, inventory))
      until_interrupted(() => extract.save_movies(folder, file, inventory, movies))
      summary.of_movies(inventory, movies)
    }
  }
}

// Ctrl-C cancels the work and then ends the program, so that what's half written can be removed.
fn until_interrupted<E>(work: fn() fails E) {
  (_, received) = sockets.until_signal([:int, :term, :hup], time_to_clean_up, work)
  if received is some(signal) { Signals.exit_with_signal(signal) }
}

fn complain(message: Str) { io.print_error("plane-sorter: {message}") }
