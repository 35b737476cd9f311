// A folder that changes while `replace` runs. Each change is tried before each file operation.
import file_details
import sim
import system { Disk, Fs }
import unix { FileControl, FileInfo }
import server/scenarios {
  CommandResult, main_host, read_file, remove_file, run_command, write_file,
}
import ../main { bytes_of, exists, make_sweep, recall, with_site }
import ./sites { kettle_site }

// Runs a test's commands on a machine where lab/week1 has a kettle that the replacement puts over
// the limit, and lab/week2 has a fan that passes and a photograph.
fn with_weeks(scene: fn()) {
  with_site(kettle_site, () => {
    write_file("fan.txt", "product Fan F1\ndate 2026-10-02\nband all cable:C17\n50 10")
    write_file("lab/week1/kettle.sweep", failing_sweep())
    write_file("lab/week2/1.jpg", "A photograph.")
    expect make_sweep("fan", "old.cal", "lab/week2/fan.sweep").exit_code == 0
    scene()
  })
}

fn failing_sweep() -> List<u8> { bytes_of("oct/kettle.sweep") }

fn rename(from: Path, to: Path) {
  main_host().edit_disk(disk => {
    with Fs, Disk, FileInfo, FileControl = edit disk {
      file_details.with_parent(
        from,
        (source, name) => file_details.with_parent(to, (target, new_name) => {
          expect FileControl.rename_new_in(source.handle, name, target.handle, new_name) == :done
        }),
      )
    }
  })
}

// More than a run on lab/ makes.
const file_operations = 170

// Runs replace on lab/, and calls `change` just before the given file operation.
fn replace_during(operation: Int, change: concurrent fn()) -> CommandResult {
  (ran, changed) = sim.pause_at_file_operation(
    operation,
    1m,
    () => run_command("replace lab {recall} --limit limit.txt --out new"),
    _ => change(),
  )

  if operation == file_operations { expect changed is none }
  ran
}

test "a sweep isn't lost if its folder is renamed at any point in the run" with scenarios {
  with_weeks(() => {
    ran = replace_during(each(1..=file_operations), () => rename("lab/week1", "lab/week1-done"))
    expect ran.exit_code == 2 or ran.stdout.contains("Over the limit: 1 product\n  Kettle K2")
  })
}

type SweepChange = rename_sweep | rename_folder | move(Text) | move_out | add(Text) | swap | rewrite

fn SweepChange.make(self) {
  lab: Path = "lab"
  kettle_path: Path = "lab/week1/kettle.sweep"
  match self {
    :rename_sweep => rename(kettle_path, "lab/week1/done.sweep")
    :rename_folder => rename("lab/week1", "lab/week2/week1")
    :move(name) => rename(kettle_path, lab.inside(name) else panic("it's relative"))
    :move_out => rename(kettle_path, "kettle.sweep")
    :add(name) => write_file("lab/{name}", failing_sweep())
    :swap => {
      rename(kettle_path, "aside")
      rename("lab/week2/fan.sweep", kettle_path)
      rename("aside", "lab/week2/fan.sweep")
    }
    :rewrite => write_file("lab/week2/fan.sweep", failing_sweep())
  }
}

// Whether the run has judged and saved the last of lab/'s sweeps.
fn has_judged_all() -> Bool {
  main_host().edit_disk(disk => disk.files.any((name, _) => {
    not name.starts_with("lab/")
      and not name.starts_with("earlier/")
      and name.ends_with("/fan.sweep")
  }))
}

test "whenever the sweeps change, the run is true of the folder, or says why it wrote nothing"
    with scenarios {
  set_time_limit(120s)
  change: SweepChange = each(
    :rename_sweep,
    :rename_folder,
    :move("kettle.sweep"),
    :move("week2/kettle.sweep"),
    :move("week2/kettle.swp"),
    :move_out,
    :add("a.sweep"),
    :add("week1/a.SWEEP"),
    :add("week3/a.sweep"),
    :add("week2/a.swp"),
    :add("week2/1.jpg"),
    :swap,
    :rewrite,
  )
  with_weeks(() => {
    earlier = run_command("replace lab {recall} --limit limit.txt --out earlier")
    ran = replace_during(each(1..=file_operations), () => {
      if has_judged_all() { write_file("was-late", "") }
      change.make()
    })

    if ran.exit_code == 2 {
      expect ran.stdout == "" and ran.stderr.contains("during the run, so nothing was written")
      expect not exists("new")
    } else if ran != earlier or read_file("was-late") is none {
      expect ran == run_command("replace lab {recall} --limit limit.txt --out later")
    }
  })
}

type PhotoChange = add | remove | rename | add_folder | rename_folder | remove_folder

fn PhotoChange.make(self) {
  match self {
    :add => write_file("lab/week1/2.jpg", "Another photograph.")
    :remove => remove_file("lab/week2/1.jpg")
    :rename => rename("lab/week2/1.jpg", "lab/1.jpg")
    :add_folder => write_file("lab/more/2.jpg", "Another photograph.")
    :rename_folder => rename("lab/album", "lab/week1/album")
    :remove_folder => rename("lab/album", "album")
  }
}

test "whenever photographs come or go, only the list of what wasn't read changes" with scenarios {
  set_time_limit(120s)
  change = each(PhotoChange.all)
  with_weeks(() => {
    write_file("limit.txt", "30 99\n300 99")
    write_file("new.cal", "calibration NOV cable:C17\n30 1\n300 1")
    write_file("lab/album/3.jpg", "A photograph in a folder with no sweeps.")
    earlier = run_command("replace lab {recall} --limit limit.txt --out earlier")
    ran = replace_during(each(1..=file_operations), () => change.make())
    expect ran.exit_code == 0
    expect ran.stdout.cut_text("Not read or copied").0
      == earlier.stdout.cut_text("Not read or copied").0
  })
}
