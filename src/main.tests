// Runs the real main on a simulated machine. The tests that do so are in end_to_end/, which has a
// file for each subject.
import unix { FileControl }
import server/scenarios { CommandResult, main_host, read_file_bytes, run_command }

// What's on the machine when a test begins.
pub data Site { files: List<(Text, Text)>, sweeps: List<Recipe> }

// Makes oct/NAME.sweep from the readings in NAME.txt. `summary` is what `apply` should print.
pub data Recipe { name: Text, calibrations: Text = "old.cal", summary: Text }

pub fn with_site(site: Site, scene: fn()) {
  files: List<(Str, [u8])> = site.files.map(file => (file.0[..], file.1.bytes))
  scenarios.run(main, autostart: false, files: files, () => {
    for recipe in site.sweeps {
      expect make_sweep(recipe.name, recipe.calibrations, "oct/{recipe.name}.sweep")
        == printed(recipe.summary)
    }

    scene()
  })
}

// Packs NAME.txt as NAME.raw, and returns the result of applying the calibrations to that.
pub fn make_sweep(name: Str, calibrations: Str, out: Str) -> CommandResult {
  expect run_command("pack {name}.txt --out {name}.raw") == CommandResult {}
  run_command("apply {name}.raw {calibrations} --out '{out}'")
}

// The options that replace a site's old.cal with its new.cal.
pub const recall = "--equipment cable:C17 --faulty OCT --replacement new.cal"

pub fn printed(lines: Str) -> CommandResult { CommandResult { stdout: "{lines}\n" } }

pub fn refused(message: Str) -> CommandResult {
  CommandResult { exit_code: 2, stderr: "sweeps: {message}\n" }
}

// The bytes of a file that has to be there.
pub fn bytes_of(path: Str) -> List<u8> { read_file_bytes(path) else panic("a file is missing") }

// Whether the machine has a file or a folder of this name, even an empty one.
pub fn exists(path: Path) -> Bool {
  main_host().edit_disk(disk => {
    with Fs, Disk, FileInfo, FileControl = edit disk { io.exists(path) }
  })
}
