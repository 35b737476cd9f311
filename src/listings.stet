// Lists a folder of sweeps, and reads the ones that were listed.
import io
import ./roles
import ./snapshots { Snapshot }
import ./storage { Problem }

// What a folder holds, at any depth.
pub data Listing { sweeps: List<io.WalkEntry>, passed_over: PassedOver, snapshot: Snapshot }

// The names of what's neither judged nor copied.
pub data PassedOver {
  unjudged: List<Text>,  // All that may hold sweeps.
  unread: List<Text>,    // The rest, with what an interrupted run left behind.
}

pub fn list(folder: Path) -> Listing {
  // No link is overlooked, and no file unless it was seen not to begin like a sweep, had gone, or
  // was left by an interrupted run.
  claim if succeeds {
    last io.walk(from, _, _) returned entries and from == folder and every entry in entries {
      is_harmless = match entry.stat.kind {
        :link | :unknown => false
        :file => roles.is_unfinished(entry.name)
          or roles.peek(entry.path) returned :unlike_a_sweep
          or roles.peek(entry.path) returned :gone
        else => true
      }

      is_harmless
        or result.passed_over.unjudged.has(entry.name)
        or any sweep in result.sweeps { sweep.path == entry.path }
    }
  }

  var listing = Listing {
    sweeps: [],
    passed_over: PassedOver { unjudged: [], unread: [] },
    snapshot: Snapshot { folder: io.stat(folder) },
  }

  for entry in io.walk(folder, below => not roles.is_unfinished(below)) {
    match roles.role_of(entry) {
      :sweep => listing.sweeps.push(entry)
      :unjudged => listing.passed_over.unjudged.push(entry.name)
      :unread => listing.passed_over.unread.push(entry.name)
      :folder => {}
      :gone => continue
    }

    listing.snapshot.entries[entry.name] = entry.stat
  }

  listing
}

// Reads one of a listing's sweeps. A file has to be the very one that was listed, or another could
// be judged in its place. What a link leads to is listed in its own right.
pub fn read_listed(entry: io.WalkEntry) -> List<u8> {
  claim if succeeds {
    if entry.stat.kind is :file {
      (last io.open(path) returned _ and path == entry.path)
        and (last io.File.stat returned stat and stat == entry.stat)
        and last io.File.read_all returned contents
        and result == contents
    } else {
      any io.read(path, _) returned contents { path == entry.path and result == contents }
    }
  }

  if entry.stat.kind is not :file { return io.read(entry.path) }

  file = io.open(entry.path) catch io.Error { reason: :missing | :not_folder, .. } {
    fail changed_during_run(entry.path)
  }

  if file.stat() != entry.stat { fail changed_during_run(entry.path) }
  file.read_all()
}

pub fn changed_during_run(path: Path) -> Problem {
  Problem {
    message: "{path}: it was added, moved or changed during the run, so nothing was written",
  }
}
