// Compares `replace` and `trace` with the plain model, in generated laboratories.
import server/scenarios { CommandResult, read_file, run_command, write_file }
import ../laboratories
import ../main { Site, bytes_of, exists, refused, with_site }
import ../model
import ../sweeps

// Writes the laboratory's calibrations, and makes its sweeps in the folder v0.
fn set_up(laboratory: model.Laboratory) {
  for gear in model.Gear.all {
    for issue in model.Issue.all {
      write_file(model.table_name(gear, issue), laboratory.tables.file(gear, issue))
    }
  }

  for i, sweep in laboratory.sweeps {
    write_file("readings", sweep.file())
    tables = sweep.applied.map((gear, issue) => model.table_name(gear, issue)).join(" ")
    if tables.is_empty() {
      expect run_command("pack readings --out v0/{i}.sweep").exit_code == 0
    } else {
      expect run_command("pack readings --out raw{i}").exit_code == 0
      expect run_command("apply raw{i} {tables} --out v0/{i}.sweep").exit_code == 0
    }
  }
}

fn sweep_file(version: Int, i: Int) -> List<u8> { bytes_of("v{version}/{i}.sweep") }

// Runs `replace` on the folder that has this version of the sweeps. Returns whether it made the
// next.
fn check_turn(turn: laboratories.Turn, version: Int) -> Bool {
  laboratories.Turn { run, sweeps: all, tables } = turn
  out = "v{version + 1}"
  originals = List.filled_by(all.size, i => sweep_file(version, i))
  write_file("criteria", run.criteria_file())
  criteria = "{run.criteria_option()} criteria{run.ambient_options()}"
  ran = run_command("replace v{version} {run.options()} {criteria} --out {out}")
  for i, original in originals { expect sweep_file(version, i) == original }

  exit_code = run.exit_code(all, tables)
  if exit_code == 2 {
    expect ran == refused(run.refusal())
    expect not exists("./{out}")
    return false
  }

  report = run.report(all, tables, if version == 0 { "notes.txt" } else { "report.txt" })
  expect ran == CommandResult { exit_code, stdout: report }
  expect read_file("{out}/report.txt") == report
  for i, sweep in all {
    revised = run.revised(sweep)
    file = sweep_file(version + 1, i)
    expect (file == originals[i]) == (run.replaced_bands(sweep) == 0)
    expect sweeps.decode(file).bands.map(band => band.levels.map(level => Int(level)))
      == revised.stored_levels(tables)
    expect run_command("trace {out}/{i}.sweep {criteria}")
      == CommandResult { stdout: run.trace(revised, tables) }
  }

  true
}

fn check_against_model(laboratory: model.Laboratory) {
  with_site(Site { files: [("v0/notes.txt", "")], sweeps: [] }, () => {
    set_up(laboratory)
    var version = 0
    for turn in laboratories.turns(laboratory) {
      if check_turn(turn, version) { version += 1 }
    }
  })
}

// Gives the first run a band to replace.
fn with_recalled_band(take laboratory: model.Laboratory) -> model.Laboratory {
  edit first = laboratory.runs[0]
  edit sweep = laboratory.sweeps[0]
  first.gear = sweep.bands[0].chain.keys()[0]
  first.from = first.from.map(day => min(day, sweep.day))
  first.through = first.through.map(day => max(day, sweep.day))
  sweep.applied[first.gear] = first.faulty
  laboratory
}

test "replace agrees with correcting the readings rightly in the first place" (
  generated: model.Laboratory,
) with scenarios {
  var laboratory = with_recalled_band(generated)
  for edit run in laboratory.runs {
    run.plan = none
    run.ambient = []
  }

  check_against_model(laboratory)
}

test "replace agrees with the model on any plan" (generated: model.Laboratory, plan: model.Plan)
    with scenarios {
  var laboratory = with_recalled_band(generated)
  laboratory.runs[0].plan = plan
  for edit run in laboratory.runs { run.ambient = [] }
  check_against_model(laboratory)
}

test "replace agrees with the model on any ambient ranges" (
  generated: model.Laboratory,
  ends: model.Ends,
) with scenarios {
  var laboratory = with_recalled_band(generated)
  laboratory.runs[0].ambient.push(ends)
  check_against_model(laboratory)
}

test "three recalls in a row agree with the model, in typical laboratories" with scenarios {
  check_against_model(laboratories.typical(each(0..laboratories.seeds)))
}

test "three recalls in a row agree with the model, under typical plans" with scenarios {
  check_against_model(laboratories.planned(each(0..laboratories.seeds)))
}

test "three recalls in a row agree with the model, on an open site" with scenarios {
  check_against_model(laboratories.on_open_site(each(0..laboratories.seeds)))
}

test "three recalls in a row agree with the model, despite slips of case" with scenarios {
  check_against_model(laboratories.with_slips_of_case(each(0..laboratories.seeds)))
}
