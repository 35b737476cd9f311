import system { FakeDisk }
import unix { FakeProcess }

with Fs, Disk, FileInfo, FileControl = FakeDisk.new(), Process = FakeProcess.new()

test "whatever keeps a file out of a new folder, that file is named" {
  Fs.free_bytes = 100_000
  (name, size) = each(
    ("week", 1),
    ("week/a.sweep/b.sweep", 1),
    ("{"deep/".repeat(128)}a.sweep", 1),
    ("large.sweep", 200_000),
  )

  var message = ""
  save_folder("new", (edit tree) => {
    add_file(edit tree, "week/a.sweep", "")
    add_file(edit tree, name, List.filled(size, u8(1)))
  }) catch Problem(problem) {
    message = problem.message
  }

  expect message.contains(name)
  expect not io.exists("new")
}
