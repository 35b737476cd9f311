import file_details
import system { FakeDisk }
import unix { FakeProcess }
import ./storage { Problem }
import ./sweeps

with Fs, Disk, FileInfo, FileControl = FakeDisk.new(), Process = FakeProcess.new()

// Returns the listing of lab/, which is then empty.
fn empty_lab() -> Listing {
  io.make_folders("lab")
  listings.list("lab")
}

// Makes the next looks at an empty folder find just this name, which has gone when it's examined.
fn glimpse(name: Str, kind: system.FileKind, looks: Int) {
  for _ in 0..looks {
    FileInfo.read_folder.answer_next(:ok([unix.Entry { name: copy name.bytes, kind }]))
  }
}

test "a folder that hasn't changed takes one look" {
  confirm("lab", empty_lab())
  expect FileInfo.read_folder.calls.size == 1
}

test "a sweep that dodges a look at a changed folder is found by the next" {
  listing = empty_lab()
  io.save("lab/a.sweep", "")

  // The fake disk's clock stands still, so this gives the folder a later time.
  later = system.FileTime.of(Clock.now() + 1s)
  file_details.set_times("lab", later, later)
  FileInfo.read_folder.answer_next(:ok([]))
  expect confirm("lab", listing) fails Problem { .. }
}

test "what's already listed as unjudged may change, but no more may come" {
  Fs.files["lab/a.swp"] = concat([sweeps.signature])
  listing = listings.list("lab")
  io.save("lab/a.swp", concat([sweeps.signature, "more"]))
  expect confirm("lab", listing) succeeds

  io.save("lab/b.swp", sweeps.signature)
  expect confirm("lab", listing) fails Problem { .. }
}

test "what may hold a sweep stops the run if it keeps going before it's examined" {
  listing = empty_lab()
  (name, kind) =
    each(("week", system.FileKind.folder), ("week", :link), ("week", :unknown), ("a.sweep", :file))
  glimpse(name, kind, max_spoiled_looks + 1)
  expect confirm("lab", listing) fails Problem { .. }
}

test "photographs may keep going, and a folder may go now and then" {
  listing = empty_lab()
  if each(true, false) {
    glimpse("1.jpg", :file, max_looks)
  } else {
    glimpse("album", :folder, max_spoiled_looks)
  }

  expect confirm("lab", listing) succeeds
}
