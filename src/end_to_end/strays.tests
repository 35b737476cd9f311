// What `replace` finds in the folder, but doesn't read as a sweep.
import server/scenarios {
  CommandResult, read_file, read_file_bytes, run_command, set_disk_fault, start_command, wait,
  write_file,
}
import ../main { bytes_of, exists, printed, recall, refused, with_site }
import ./sites { fan_passes, kettle_site, mains_site }

test "a sweep under another name keeps replace from exiting with 0, though all pass"
    with scenarios {
  report = fan_passes.replace(
    "1 of 1 sweep\n",
    "1 of 1 sweep\n\nNot judged or copied, but may hold sweeps:\n  fan.swp\n",
  )
  with_site(mains_site, () => {
    expect run_command("replace oct {recall} --limit straight.txt --out without")
      == printed(fan_passes)
    expect run_command("apply fan.raw old.cal --out oct/fan.swp")
      == printed("cable:C17 OCT: added to 1 band")
    expect run_command("replace oct {recall} --limit straight.txt --out with-stray")
      == CommandResult { exit_code: 1, stdout: "{report}\n" }
    expect read_file("with-stray/report.txt") == "{report}\n"
    expect read_file_bytes("with-stray/fan.sweep") == read_file_bytes("without/fan.sweep")
    expect exists("with-stray") and not exists("with-stray/fan.swp")
  })
}

test "replace still writes nothing if only an unjudged file has the faulty calibration"
    with scenarios {
  with_site(kettle_site, () => {
    write_file("lab/kettle.swp", bytes_of("oct/kettle.sweep"))
    expect run_command("replace lab {recall} --limit limit.txt --out new")
      == refused("no band includes calibration OCT of cable:C17, so nothing was written")
    expect not exists("new")
  })
}

test "replace passes over what an interrupted run left behind, and names it" with scenarios {
  with_site(kettle_site, () => {
    write_file("lab/october/kettle.sweep", bytes_of("oct/kettle.sweep"))
    undisturbed = run_command("replace lab {recall} --limit limit.txt --out a")

    set_disk_fault(:slow(10s))
    interrupted = start_command("replace lab/october {recall} --limit limit.txt --out lab/revised")
    wait(5s)
    interrupted.signal(:kill)
    set_disk_fault(:ok)
    _ = interrupted.wait_for_exit(1m)

    expect run_command("replace lab {recall} --limit limit.txt --out b") == CommandResult {
      exit_code: 1,
      stdout: "{undisturbed.stdout}\nNot read or copied:\n  .partial-tree-of-revised\n",
    }
  })
}
