import system { FakeDisk }

test "a folder's sweeps are listed at any depth, but not those of an unfinished run"
    with Fs, Disk, FileInfo, FileControl = FakeDisk.new() {
  for name in [
    ".hidden/a.sweep", "b.sweep/c.SWEEP", "week/.partial-tree-of-new/1/d.sweep", "e.raw",
  ] {
    Fs.files["lab/{name}"] = []
  }

  listing = list("lab")
  expect listing.sweeps.map(entry => entry.name[..]) == [".hidden/a.sweep", "b.sweep/c.SWEEP"]
  expect listing.others == ["e.raw", "week/.partial-tree-of-new"]
}
