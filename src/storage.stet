// Reads and writes the laboratory's files. Nothing here replaces or removes one.
import error
import file_trees
import io
import system
import ./bands { Calibration }
import ./curves { LimitLine }
import ./inputs
import ./plans { Plan }
import ./sweeps { Sweep }

// Why a command can't go on.
pub data Problem { message: Text }

pub fn read_sweep(path: Path) -> Sweep {
  claim if succeeds {
    any io.read(from, _) returned file { from == path and result == sweeps.decode(file) }
  }

  sweeps.decode(io.read(path)) catch sweeps.Damage(damage) {
    fail Problem { message: "{path}: {damage.message}" }
  }
}

pub fn read_readings(path: Path) -> Sweep { read_input(path, inputs.read_sweep) }

pub fn read_calibration(path: Path) -> Calibration { read_input(path, inputs.read_calibration) }

pub fn read_limit_line(path: Path) -> LimitLine { read_input(path, inputs.read_limit_line) }

pub fn read_plan(path: Path) -> Plan { read_input(path, inputs.read_plan) }

fn read_input<T: Owned>(path: Path, parse: fn(Str) -> T fails inputs.Mistake) -> T {
  text = io.read_text(path)
  parse(text) catch mistake { fail Problem { message: "{path}: {mistake}" } }
}

pub fn save_sweep(path: Path, sweep: Sweep) {
  claim before io.save_new(to, file, _) { to == path and sweeps.decode(file) == sweep }
  claim if succeeds { io.save_new returned _ }

  io.save_new(path, sweeps.encode(sweep))
}

// What a folder holds, at any depth. Of what isn't read as a sweep, `unjudged` names all that may
// hold one, and `others` names the rest, with what an interrupted run left behind. `stats` has
// every entry by name, and the folder itself as "".
pub data Listing {
  sweeps: List<io.WalkEntry> = [],
  unjudged: List<Text> = [],
  others: List<Text> = [],
  stats: Map<Text, system.Stat> = Map(),
}

pub fn list(folder: Path) -> Listing {
  // No link is overlooked, and no file unless it was seen not to begin like a sweep, had gone, or
  // was left by an interrupted run.
  claim if succeeds {
    last io.walk(from, _, _) returned entries and from == folder and every entry in entries {
      is_harmless = match entry.stat.kind {
        :link | :unknown => false
        :file => is_unfinished(entry.name)
          or may_be_sweep(entry.path) returned false
          or may_be_sweep(entry.path) returned none
        else => true
      }

      is_harmless
        or result.unjudged.has(entry.name)
        or any sweep in result.sweeps { sweep.path == entry.path }
    }
  }

  var listing = Listing {}
  if io.stat(folder) is some(stat) { listing.stats[""] = stat }
  for entry in io.walk(folder, below => not is_unfinished(below)) {
    role = role_of(entry) else continue
    listing.stats[entry.name] = entry.stat
    match role {
      :sweep => listing.sweeps.push(entry)
      :unjudged => listing.unjudged.push(entry.name)
      :other => listing.others.push(entry.name)
      :folder => {}
    }
  }

  listing
}

pub type Role = sweep | unjudged | other | folder

// Returns none for a file that had gone when it was opened to tell. An interrupted run leaves no
// link, so a link may hold sweeps whatever its name. So may an entry of unknown kind, which may be
// one.
pub fn role_of(entry: io.WalkEntry) -> Role? {
  // Nothing but an ordinary file is opened to tell.
  claim before io.open(path) { path == entry.path and entry.stat.kind is :file }

  match entry.stat.kind {
    :folder if not is_unfinished(entry.name) => :folder
    _ if is_sweep_name(entry.name) => :sweep
    :link | :unknown => :unjudged
    :file if not is_unfinished(entry.name) => if try may_be_sweep(entry.path) {
      :unjudged
    } else {
      :other
    }
    :file | :folder | :pipe | :socket | :char_device | :block_device => :other
  }
}

pub fn is_sweep_name(below: Str) -> Bool {
  below.lower_ascii().ends_with(".sweep") and not is_unfinished(below)
}

// Whether the file begins with a sweep's signature, or can't be read to tell. Returns none if it
// has gone.
fn may_be_sweep(path: Path) -> Bool? {
  claim every contents: List<u8> {
    if io.holds(path.display(), contents) and contents.starts_with(sweeps.signature) {
      result != false
    }
  }

  // No file is taken to have gone unless the system said so.
  claim if result is none {
    io.open failed io.Error { reason: :missing, .. }
      or io.File.read_exact failed io.Error { reason: :missing, .. }
  }

  // However large the file is, only its start is read.
  claim never uses files except [io.open, io.File.read_exact]
  claim io.File.read_exact.calls.size <= 1
  claim before io.File.read_exact(_, at, size) { at == 0 and size == sweeps.signature.size }

  start = io.open(path).read_exact(0, sweeps.signature.size) catch e {
    return if e.reason is :missing { none } else { true }
  }

  start is some(bytes) and bytes == sweeps.signature
}

pub fn is_unfinished(below: Str) -> Bool {
  below.split('/').any(name => file_trees.is_unfinished(name))
}

// Reads one of a listing's sweeps. A file has to be the very one that was listed, or another could
// be judged in its place. What a link leads to is listed in its own right.
pub fn read_listed(entry: io.WalkEntry) -> List<u8> {
  claim if succeeds {
    if entry.stat.kind is :file {
      (last io.open(path) returned _ and path == entry.path)
        and (last io.File.stat returned stat and stat == entry.stat)
        and last io.File.read_all returned contents
        and result == contents
    } else {
      any io.read(path, _) returned contents { path == entry.path and result == contents }
    }
  }

  if entry.stat.kind is not :file { return io.read(entry.path) }

  file = io.open(entry.path) catch io.Error { reason: :missing | :not_folder, .. } {
    fail changed_during_run(entry.path)
  }

  if file.stat() != entry.stat { fail changed_during_run(entry.path) }
  file.read_all()
}

pub fn changed_during_run(path: Path) -> Problem {
  Problem {
    message: "{path}: it was added, moved or changed during the run, so nothing was written",
  }
}

// Makes a folder that mustn't exist yet. It appears only once `fill` has succeeded.
pub fn save_folder<E>(path: Path, fill: fn(edit file_trees.TreeWriter) fails E | Problem) {
  options = system.TreeOptions {
    max_total_bytes: Size.largest(),
    max_entries: Size.largest(),
    allow_control_chars: true,
    mode: 0o666,
  }

  file_trees.save_tree_with(path, options, fill) catch error.Error(e) {
    fail Problem { message: "{path}: {e}" }
  }
}

pub fn add_file(edit tree: file_trees.TreeWriter, name: Str, bytes: [u8]) {
  tree.add_file(name, fill: add => add(bytes)) catch error.Error(e) {
    fail Problem { message: "can't write {name} in the new folder: {e}" }
  }
}
