import file_details
import system { FakeDisk }
import unix { FakeProcess }

with Fs, Disk, FileInfo, FileControl = FakeDisk.new(), Process = FakeProcess.new()

test "a folder's sweeps are listed at any depth, but not those of an unfinished run" {
  for name in [
    ".hidden/a.sweep", "b.sweep/c.SWEEP", "week/.partial-tree-of-new/1/d.sweep", "e.raw",
  ] {
    Fs.files["lab/{name}"] = []
  }

  listing = list("lab")
  expect listing.sweeps.map(entry => entry.name[..]) == [".hidden/a.sweep", "b.sweep/c.SWEEP"]
  expect listing.passed_over.unread == ["e.raw", "week/.partial-tree-of-new"]
  expect listing.passed_over.unjudged.is_empty()
}

const sweep_start: [u8; 8] = [0x89, 'S', 'W', 'E', 'E', 'P', '\r', '\n']

test "a file may hold a sweep if it begins with the whole signature, whatever follows" {
  Fs.files["lab/bare"] = concat([sweep_start])
  Fs.files["lab/week/damaged.sweep.bak"] = concat([sweep_start, "rubbish"])
  Fs.files["lab/cut"] = concat([sweep_start[..each(0..8)]])
  Fs.files["lab/late"] = concat([" ", sweep_start])
  Fs.files["lab/near"] = concat([sweep_start[..7], "rubbish"])

  listing = list("lab")
  expect listing.sweeps.is_empty()
  expect listing.passed_over
    == PassedOver { unjudged: ["bare", "week/damaged.sweep.bak"], unread: ["cut", "late", "near"] }
}

test "a file that can't be opened or read may hold a sweep" {
  Fs.files["lab/notes.txt"] = concat(["Cable C17 was sent away."])
  if each(true, false) {
    Disk.open.answer_next(:failed(each(:denied, :too_many)))
  } else {
    Disk.read_at.answer_next(:failed(:other))
  }

  listing = list("lab")
  expect listing.passed_over == PassedOver { unjudged: ["notes.txt"], unread: [] }
}

test "a file that has gone when it's opened isn't listed" {
  Fs.files["lab/1.jpg"] = concat(["A photograph."])
  Disk.open.answer_next(:failed(:missing))

  listing = list("lab")
  expect listing.passed_over == PassedOver { unjudged: [], unread: [] }
}

test "a link may hold sweeps wherever it leads, and isn't followed" {
  Fs.files["lab/notes.txt"] = []
  Fs.files["elsewhere/a.sweep"] = concat([sweep_start])
  target: Path = each("notes.txt", "../elsewhere", "../elsewhere/a.sweep", "missing", "/dev/null")
  name = each("week3", ".partial-tree-of-new", ".partial-tree-of-new.sweep")
  file_details.make_symlink(target, "lab/{name}")

  listing = list("lab")
  expect listing.sweeps.is_empty()
  expect listing.passed_over == PassedOver { unjudged: [name], unread: ["notes.txt"] }
}

test "what an interrupted run left is never opened, though it begins like a sweep" {
  Fs.files["lab/.a.sweep.ddbe8b80ee0879a2.saving~"] = concat([sweep_start])
  Fs.files["lab/.partial-tree-of-new/1/a.swp"] = concat([sweep_start])

  listing = list("lab")
  expect listing.passed_over == PassedOver {
    unjudged: [],
    unread: [".a.sweep.ddbe8b80ee0879a2.saving~", ".partial-tree-of-new"],
  }

  expect Disk.open never called
}

test "a listed sweep isn't read once it has gone, or another has taken its name" {
  Fs.files["lab/a.sweep"] = concat(["one"])
  Fs.files["lab/b.sweep"] = concat(["two"])
  entry = list("lab").sweeps[0]
  expect read_listed(entry) == "one".bytes

  io.rename("lab/a.sweep", "lab/c.sweep")
  if each(false, true) { io.rename("lab/b.sweep", "lab/a.sweep") }
  expect read_listed(entry) fails Problem {
    message: "lab/a.sweep: it was added, moved or changed during the run, so nothing was written",
  }
}
