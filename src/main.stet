// The command line, and the only module that reads files or prints.
import cli
import io
import system
import ./mistakes { Mistake }
import ./output/kinship_csv
import ./output/lookups
import ./output/poor_pairings
import ./output/report
import ./output/split_report
import ./percent { Percent }
import ./promises
import ./reading/notes { Herd, Source }
import ./reading/notes_file { NotesFile }
import ./reading/sheet { Sheet }
import ./reading/skimming

// Works out how neighboring flocks are related, and which ram to borrow. Each file of notes is CSV,
// with the columns name, sex, sire, dam, flock, group and max_ewes.
type Command =
  | plan(notes: Files, PlanOptions)  // recommend a ram for each breeding group
  | kinship(notes: Files, KinshipOptions)  // print the kinship of every ram with every ewe, as CSV
  | why(ram: Text, ewe: Text, notes: Files, WhyOptions)  // show the ancestors that a pair shares
  | shares(animal: Text, notes: Files)  // show what share an animal inherits from each ancestor

Command is cli.Cli

data PlanOptions {
  limit: Percent = 6.25,  // the highest kinship allowed, in percent
  // how many must be fully known to judge a pairing
  generations: Generations = default_generations,
  all: Bool,             // don't cut long lists short
  split: Bool,           // split groups between rams, if that serves more ewes
  promises: List<Text>,  // give this whole group this ram
}

PlanOptions is cli.Cli {
  limit as "--limit PERCENT", promises as "--promise FLOCK/GROUP=RAM"
}

data KinshipOptions {
  all: Bool,  // include the animals that aren't being bred this season
}

KinshipOptions is cli.Cli

data WhyOptions {
  // how many must be fully known to judge a pairing
  generations: Generations = default_generations,
}

WhyOptions is cli.Cli

// Known grandparents are enough to show whether two animals are first cousins.
const default_generations = 2

type Generations = Int where it >= 1
type Files = List<cli.File> where it.size > 0

const block_size = 1024 * 1024

// Returns none unless this is a large file, and all goes well.
fn skim(path: Path) -> List<Sheet>? {
  stat = try io.stat(path)
  if stat.kind is not :file or stat.size <= block_size { return none }

  file = io.open(path)
  file.fail_if_changed(
    () => skimming.skim_blocks(block_size, (at, edit block) => file.read_at(at, edit block))
  )
}

fn load(files: [cli.File]) -> Herd {
  notes.read_herd(files.map(file => {
    // Whatever stops the skim, reading the whole file will either get past it or report it.
    if take (skim(file.path()) catch _ { none }) is some(sheets) {
      Source.skimmed(file.text(), sheets)
    } else {
      Source.whole(NotesFile { name: file.text(), text: io.read_text(file.path()) })
    }
  }))
}

fn print(text: Str) { io.with_stdout(add => add(text)) }

// Fails if any output has been lost.
fn flush() {
  io.with_stdout(_ => {})
}

fn plan(herd: Herd, options: PlanOptions) -> u8 {
  agreed = promises.parse(herd, options.promises)
  whole = report.advise(herd, options.limit, options.generations, options.all, agreed)
  var serves_every_ewe = whole.serves_every_group
  if options.split and not serves_every_ewe {
    split = split_report.advise(herd, options.generations, whole.plan, whole.is_best)
    serves_every_ewe = split.serves_every_ewe
    print(split.text)
  } else {
    print(whole.text)
  }

  print(whole.appendix)
  if serves_every_ewe { 0 } else { 1 }
}

fn run(command: Command) -> u8 {
  match command {
    :plan(files, options) => return plan(load(files), options)
    :kinship(files, options) => {
      herd = load(files)
      rams = if options.all { herd.all_of(:ram) } else { herd.rams_on_offer() }
      ewes = if options.all { herd.all_of(:ewe) } else { herd.ewes_to_breed() }

      // The `add` of `io.with_stdout` can't be called beside a parallel loop.
      kinship_csv.write(herd, rams, ewes, bytes => Stdout.write(bytes), () => flush())
    }
    :why(ram, ewe, files, options) => {
      herd = load(files)
      print(
        lookups.why(
          herd,
          herd.find_of_sex(ram, :ram),
          herd.find_of_sex(ewe, :ewe),
          options.generations,
        )
      )
    }
    :shares(animal, files) => {
      herd = load(files)
      print(lookups.shares(herd, herd.find(animal)))
    }
  }

  0
}

fn main() -> u8 {
  command = cli.read<Command>("which-ram") catch e { return cli.report(e) }
  run(command) catch failure {
    match failure {
      Mistake(mistake) => io.report(2, "which-ram: {system.unquoted_line(mistake.message)}")
      io.Error(e) => io.report(2, "which-ram: {e}")
    }
  }
}
