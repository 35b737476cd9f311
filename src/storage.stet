// Reads and writes the laboratory's files. Nothing here replaces or removes one.
import io
import ./bands { Calibration }
import ./curves { LimitLine }
import ./inputs
import ./sweeps { Sweep }

// Why a command can't go on.
pub data Problem { message: Text }

pub fn read_sweep(path: Path) -> Sweep {
  sweeps.decode(io.read(path)) catch sweeps.Damage(damage) {
    fail Problem { message: "{path}: {damage.message}" }
  }
}

pub fn read_readings(path: Path) -> Sweep { read_input(path, inputs.read_sweep) }

pub fn read_calibration(path: Path) -> Calibration { read_input(path, inputs.read_calibration) }

pub fn read_limit_line(path: Path) -> LimitLine { read_input(path, inputs.read_limit_line) }

fn read_input<T: Owned>(path: Path, parse: fn(Str) -> T fails inputs.Mistake) -> T {
  text = io.read_text(path)
  parse(text) catch mistake { fail Problem { message: "{path}: {mistake}" } }
}

pub fn save_sweep(path: Path, sweep: Sweep) { io.save_new(path, sweeps.encode(sweep)) }
