import cli
import file_trees
import io
import system
import time
import ./ambients { Ambient, Range }
import ./batches
import ./names { Equipment, Name }
import ./plans { Criteria, LineOrPlan }
import ./revisions { Recall }
import ./storage { Problem }
import ./sweeps
import ./views

// Tracks the cable and antenna corrections that frequency sweeps include, and replaces a wrong one.
type Command =
  | pack(readings: cli.File, Output)  // make a sweep file from a receiver's readings
  | show(sweep: cli.File, Show)  // list the corrections that a sweep includes
  | apply(sweep: cli.File, calibrations: Files, Output)  // add the corrections that a sweep lacks
  | undo(sweep: cli.File, equipment: Equipment, Output)  // take a correction out of a sweep
  | trace(sweep: cli.File, Trace)  // print the joined bands as CSV, against their limits
  | replace(folder: cli.File, Replace)  // replace a faulty calibration in a folder of sweeps

type Files = List<cli.File> where it.size > 0

data Output {
  out: cli.File,  // the new sweep file, which mustn't exist
}

data Show {
  levels: Bool,  // also list each stored level, and what was added to it
}

data Trace {
  limit: cli.File?,      // the limit line, for every band
  plan: cli.File?,       // the test plan, in place of --limit
  ambient: List<Range>,  // a range of MHz to leave out of the judging, such as 87.5-108
}

data Replace {
  equipment: Equipment,   // the cable or antenna, such as cable:C17
  faulty: Name,           // the name of its wrong calibration
  replacement: cli.File,  // its right calibration
  limit: cli.File?,       // the limit line, for every band
  plan: cli.File?,        // the test plan, in place of --limit
  ambient: List<Range>,   // a range of MHz to leave out of the judging, such as 87.5-108
  out: cli.File,          // the folder for the revised sweeps, which mustn't exist
  from: time.Date?,       // leave alone what was measured before this day
  through: time.Date?,    // leave alone what was measured after this day
}

Command is cli.Cli
Trace is cli.Cli { ambient as "--ambient LOW-HIGH" }
Replace is cli.Cli { ambient as "--ambient LOW-HIGH" }

// No file is written or removed but by these calls, which refuse a name that's taken.
claim never uses files except [
  files.read,
  io.save_new,
  file_trees.save_tree_with,
  file_trees.TreeWriter.add_file,
]

const success: u8 = 0
const not_all_clear: u8 = 1
const trouble: u8 = 2

fn main() -> u8 {
  command = cli.read<Command>("sweeps", reject_repeats: true) catch e { return cli.report(e) }
  run(command) catch failure {
    message = match failure {
      Problem(problem) => problem.message
      sweeps.BandRefused(refused) => "{refused}"
      io.Error(e) => "{e.unquoted()}"
    }

    io.report(trouble, "sweeps: {system.unquoted_line(message)}")
  }
}

// Returns the exit code.
fn run(command: Command) -> u8 {
  match command {
    :pack(readings, options) => {
      storage.save_sweep(options.out.path(), storage.read_readings(readings.path()))
    }
    :show(file, options) => print(views.ledger(storage.read_sweep(file.path()), options.levels))
    :apply(file, calibrations, options) => apply(file.path(), calibrations, options.out.path())
    :undo(file, equipment, options) => undo(file.path(), equipment, options.out.path())
    :trace(file, options) => {
      criteria = read_criteria(options.limit?.path(), options.plan?.path(), options.ambient)
      print(views.trace_table(storage.read_sweep(file.path()), criteria))
    }
    :replace(folder, options) => return replace_calibration(folder.path(), options)
  }

  success
}

fn apply(path: Path, calibrations: [cli.File], out: Path) {
  // However many calibrations are given, and however often, none is included twice.
  claim before storage.save_sweep(to, saved) {
    to == out
      and last storage.read_sweep(path) returned was
      and sweeps.is_same_measurement(was, saved)
      and sweeps.keeps_corrections(was, saved)
  }

  // Every calibration that was named is read, and is in each band that has its equipment.
  claim before storage.save_sweep(_, _) {
    every file in calibrations { storage.read_calibration(file.path()) returned _ }
  }

  claim before storage.save_sweep(_, saved) {
    every storage.read_calibration(_) returned calibration {
      every band in saved.bands {
        not band.uses(calibration.equipment) or band.includes(calibration)
      }
    }
  }

  // A band that has none of their equipment is left as it was.
  claim before storage.save_sweep(_, saved) {
    last storage.read_sweep(path) returned was and every at, band in was.bands {
      saved.bands[at] == band
        or any storage.read_calibration(_) returned calibration { band.uses(calibration.equipment) }
    }
  }

  claim if succeeds { storage.save_sweep returned _ }

  var sweep = storage.read_sweep(path), summary = ""
  for file in calibrations {
    calibration = storage.read_calibration(file.path())
    outcomes = sweep.apply(calibration) catch refused {
      fail Problem { message: "can't apply {file.text()} to {refused}" }
    }

    summary.add(views.applied(calibration, outcomes))
  }

  storage.save_sweep(out, sweep)
  print(summary)
}

fn undo(path: Path, equipment: Equipment, out: Path) {
  claim before storage.save_sweep(to, saved) {
    to == out
      and last storage.read_sweep(path) returned was
      and sweeps.differs_only_in(equipment, was, saved)
      and every band in saved.bands { not band.is_corrected_for(equipment) }
  }

  claim if succeeds { storage.save_sweep returned _ }

  var sweep = storage.read_sweep(path)
  count = sweep.undo(equipment)
  if count == 0 {
    fail Problem { message: "no band includes a correction for {equipment}" }
  }

  storage.save_sweep(out, sweep)
  print("{equipment}: undone in {views.band_count(count)}\n")
}

fn replace_calibration(folder: Path, options: Replace) -> u8 {
  claim if succeeds {
    last batches.revise_folder returned batch and result == if batch.is_all_clear { 0 } else { 1 }
  }

  // The recall, the limit line or plan, the ambient ranges and the folders are the ones that the
  // user named.
  claim before batches.revise_folder(from, its_recall, its_criteria, to) {
    from == folder
      and to == options.out.path()
      and its_recall.replacement.equipment == options.equipment
      and its_recall.faulty == options.faulty
      and its_recall.from == options.from
      and its_recall.through == options.through
      and its_criteria.ambient.ranges == options.ambient
      and (any storage.read_calibration(path) returned calibration {
        path == options.replacement.path() and calibration == its_recall.replacement
      })
      and match its_criteria.line_or_plan {
        :line(its_line) => any storage.read_limit_line(path) returned line {
          options.limit is some(file) and path == file.path() and line == its_line
        }
        :plan(its_plan) => any storage.read_plan(path) returned plan {
          options.plan is some(file) and path == file.path() and identical(plan, its_plan)
        }
      }
  }

  recall = read_recall(options)
  criteria = read_criteria(options.limit?.path(), options.plan?.path(), options.ambient)
  batch = batches.revise_folder(folder, recall, criteria, options.out.path())
  print(batch.report)
  if batch.is_all_clear { success } else { not_all_clear }
}

fn read_recall(options: Replace) -> Recall {
  replacement = storage.read_calibration(options.replacement.path())
  if replacement.equipment != options.equipment {
    fail Problem {
      message: "the replacement is for {replacement.equipment}, not {options.equipment}",
    }
  }

  if replacement.name == options.faulty {
    fail Problem { message: "the replacement needs another name than {options.faulty}" }
  }

  Recall { faulty: options.faulty, replacement, from: options.from, through: options.through }
}

fn read_criteria(limit: Path?, plan: Path?, ambient: [Range]) -> Criteria {
  claim if succeeds { (limit is none) != (plan is none) }

  line_or_plan: LineOrPlan = match (limit, plan) {
    (some(path), none) => :line(storage.read_limit_line(path))
    (none, some(path)) => :plan(storage.read_plan(path))
    else => fail Problem { message: "give either --limit or --plan, and not both" }
  }

  Criteria { line_or_plan, ambient: Ambient(ambient) }
}

fn print(text: Str) { io.with_stdout(add => add(text)) }
