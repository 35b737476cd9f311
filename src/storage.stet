// Reads and writes the laboratory's files. Nothing here replaces or removes one.
import error
import file_trees
import io
import system
import ./bands { Calibration }
import ./curves { LimitLine }
import ./inputs
import ./plans { Plan }
import ./sweeps { Sweep }

// Why a command can't go on.
pub data Problem { message: Text }

pub fn read_sweep(path: Path) -> Sweep {
  claim if succeeds {
    any io.read(from, _) returned file { from == path and result == sweeps.decode(file) }
  }

  sweeps.decode(io.read(path)) catch sweeps.Damage(damage) {
    fail Problem { message: "{path}: {damage.message}" }
  }
}

pub fn read_readings(path: Path) -> Sweep { read_input(path, inputs.read_sweep) }

pub fn read_calibration(path: Path) -> Calibration { read_input(path, inputs.read_calibration) }

pub fn read_limit_line(path: Path) -> LimitLine { read_input(path, inputs.read_limit_line) }

pub fn read_plan(path: Path) -> Plan { read_input(path, inputs.read_plan) }

fn read_input<T: Owned>(path: Path, parse: fn(Str) -> T fails inputs.Mistake) -> T {
  text = io.read_text(path)
  parse(text) catch mistake { fail Problem { message: "{path}: {mistake}" } }
}

pub fn save_sweep(path: Path, sweep: Sweep) {
  claim before io.save_new(to, file, _) { to == path and sweeps.decode(file) == sweep }
  claim if succeeds { io.save_new returned _ }

  io.save_new(path, sweeps.encode(sweep))
}

// Makes a folder that mustn't exist yet. It appears only once `fill` has succeeded.
pub fn save_folder<E>(path: Path, fill: fn(edit file_trees.TreeWriter) fails E | Problem) {
  options = system.TreeOptions {
    max_total_bytes: Size.largest(),
    max_entries: Size.largest(),
    allow_control_chars: true,
    mode: 0o666,
  }

  file_trees.save_tree_with(path, options, fill) catch error.Error(e) {
    fail Problem { message: "{path}: {e}" }
  }
}

pub fn add_file(edit tree: file_trees.TreeWriter, name: Str, bytes: [u8]) {
  tree.add_file(name, fill: add => add(bytes)) catch error.Error(e) {
    fail Problem { message: "can't write {name} in the new folder: {e}" }
  }
}
