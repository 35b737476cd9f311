// Options that are given more than once.
import server/scenarios { run_command }
import ../main { exists, recall, with_site }
import ./sites { loud_fan_site }

test "a second --limit is refused, and doesn't push out the first" with scenarios {
  with_site(loud_fan_site, () => {
    ran = run_command("replace oct {recall} --limit avg.txt --limit qp.txt --out revised")
    expect ran.exit_code == 2 and ran.stdout == ""
    expect ran.stderr.contains("--limit was given twice")
    expect not exists("revised")
  })
}

test "no command takes an option's value twice, even if it's the same" with scenarios {
  command = each(
    "pack fan.txt --out new",
    "apply fan.raw new.cal --out new",
    "undo oct/fan.sweep cable:C17 --out new",
    "trace oct/fan.sweep --limit qp.txt",
    "trace oct/fan.sweep --plan plan.txt",
    "replace oct {recall} --limit qp.txt --out new",
    "replace oct {recall} --plan plan.txt --from 2026-10-01 --through 2026-10-31 --out new",
  )
  separator = each(" ", "=")
  with_site(loud_fan_site, () => {
    for option in command.split_text(" --").list()[1..] {
      ran = run_command("{command} --{option.replace(" ", separator)}")
      expect ran.exit_code == 2 and ran.stdout == ""
      expect ran.stderr.contains("--{option.cut(' ').0} was given twice")
      expect not exists("new")
    }

    expect run_command(command).exit_code == 0
  })
}

test "a flag can be repeated, since it has no value to lose" with scenarios {
  with_site(loud_fan_site, () => {
    expect run_command("show fan.raw --levels --levels") == run_command("show fan.raw --levels")
  })
}
