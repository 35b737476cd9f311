// No command overwrites a file, and each saves all of its output or none.
import server/scenarios {
  check_all_or_nothing, check_concurrent, main_host, read_file, run_command, write_file,
}
import ../main { exists, recall, refused, with_site }
import ./sites { add_lamp, kettle_site }

// Every command that writes. With the tables below, `replace` finds that all pass, and exits
// with 0.
table Writer | arguments: Str {
  pack       | "pack kettle.txt --out new"
  apply      | "apply kettle.raw new.cal --out new"
  undo       | "undo oct/kettle.sweep cable:C17 --out new"
  replace    | "replace oct {recall} --limit limit.txt --out new"
}

fn with_passing_products(scene: fn()) {
  with_site(kettle_site, () => {
    add_lamp()
    write_file("new.cal", "calibration NOV cable:C17\n30 0\n300 1")
    scene()
  })
}

const written: List<Text> = [
  "show new --levels",
  "show new/kettle.sweep --levels",
  "show 'new/week 2/LAMP.SWEEP' --levels",
  "show oct/kettle.sweep --levels",
]

test "no command overwrites a file, or adds to a folder that exists" with scenarios {
  writer = each(Writer.all)
  existing = each("new", "new/kettle.sweep")
  with_passing_products(() => {
    write_file(existing, "precious")
    expect run_command(writer.arguments) == refused("new: it already exists")
    expect read_file(existing) == "precious"
  })
}

test "whatever fails, all of the output is written or none of it" with scenarios {
  set_time_limit(120s)
  writer = each(Writer.all)

  // If the disk fails as a note is read, the report rightly says that it may hold sweeps.
  with_passing_products(() => {
    check_all_or_nothing(writer.arguments, reads: written, ignored_files: ["new/report.txt"])
  })
}

test "whatever fails, the report on a folder that has only sweeps is whole too" with scenarios {
  set_time_limit(120s)
  with_passing_products(() => {
    main_host().edit_disk(disk => disk.files.retain((name, _) => not name.ends_with("notes.txt")))
    check_all_or_nothing(Writer.replace.arguments, reads: written)
  })
}

test "two runs with the same output act as if one ran after the other" with scenarios {
  first = each(Writer.all)
  second = each(Writer.all)
  with_passing_products(() => check_concurrent(first.arguments, second.arguments, reads: written))
}

test "replace doesn't say that its output exists when a name inside it is taken" with scenarios {
  with_site(kettle_site, () => {
    write_file("oct/report.txt/notes.txt", "")
    _ = run_command("pack kettle.txt --out oct/report.txt/a.sweep")
    expect run_command("replace oct {recall} --limit limit.txt --out new")
      == refused("can't write report.txt in the new folder: it already exists")
    expect not exists("new")
  })
}
