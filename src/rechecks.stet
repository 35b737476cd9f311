// Makes sure that a listing still has all of a folder's sweeps, once they've been judged.
//
// No look at a folder is instant, so a sweep that's moved can dodge one. A look is known to be
// whole only if no subfolder has changed by the next. But photographs change subfolders too, and
// mustn't stop a run, so enough looks that all agree will also do.
import io
import unix { FileInfo }
import ./listings { Listing, changed_during_run }
import ./roles
import ./snapshots { Snapshot }

const max_looks = 20

// A folder of photographs may go in the middle of a look now and then. If that keeps happening, it
// can't be told from a folder of sweeps that keeps being renamed.
const max_spoiled_looks = 6

// Fails if a sweep has come, gone or changed, or if anything else has come that may hold one. It
// succeeds at the first look that's known to be whole, or else once `max_looks` have agreed.
pub fn confirm(folder: Path, listing: Listing) {
  var earlier = copy listing.snapshot, looks = 0, spoiled_looks = 0
  loop {
    Look { snapshot, escaped, .. } = look_at(folder, listing.snapshot)
    looks += 1
    compare(folder, listing, snapshot)
    if escaped is some(path) {
      spoiled_looks += 1
      if spoiled_looks > max_spoiled_looks { fail changed_during_run(path) }
    }

    is_whole = escaped is none and snapshot.has_same_folders_as(earlier)
    if is_whole or looks == max_looks { return }
    earlier = snapshot
  }
}

// Fails at any difference that would make the report untrue of the folder's sweeps.
fn compare(folder: Path, listing: Listing, now: Snapshot) {
  for sweep in listing.sweeps {
    if now.entries.get(sweep.name) != sweep.stat { fail changed_during_run(sweep.path) }
  }

  for name, stat in now.entries {
    if listing.snapshot.entries.get(name) == stat { continue }
    path = path_in(folder, name)
    is_harmless = match roles.role_of(io.WalkEntry { name, path, stat }) {
      :sweep => false
      // One that the report already names denies the all-clear, whatever it holds now.
      :unjudged => listing.passed_over.unjudged.has(name)
      // A folder changes whenever a photograph comes or goes, and its entries are compared anyway.
      :folder => true
      :unread | :gone => true
    }

    if not is_harmless { fail changed_during_run(path) }
  }
}

// A look is spoiled if something that may hold a sweep has `escaped`, by going before it could be
// examined.
data Look { folder: Path, snapshot: Snapshot, escaped: Path? = none }

// io.walk won't do here, since it passes over whatever goes while it's walking, without a word.
fn look_at(folder: Path, listed: Snapshot) -> Look {
  var look = Look { folder, snapshot: Snapshot { folder: io.stat(folder) } }
  var pending = look.enter(folder, prefix: "", listed: listed)
  while pending.pop() is some(name) {
    pending.append(look.enter(path_in(folder, name), prefix: "{name}/", listed: listed))
  }

  look
}

// Adds what's directly in one folder, and returns its subfolders, with the most urgent last.
fn Look.enter(edit self, path: Path, prefix: Str, listed: Snapshot) -> List<Text> {
  var subfolders = @add_entries(path, prefix) catch e {
    if e.reason is not :missing | :not_folder { fail e }
    @escaped = path
    return []
  }

  // A subfolder that's changing may not last, so it's entered before large or settled ones.
  seen = @snapshot.entries
  subfolders.sort_by(name => (listed.entries.get(name) != seen[name], -seen[name].size))
  subfolders
}

// Puts `prefix` before each entry's name. Returns the subfolders.
fn Look.add_entries(edit self, path: Path, prefix: Str) -> List<Text> {
  here = io.Folder.open_to_read(path)
  entries = match FileInfo.read_folder(here.handle) {
    :ok(found) => found
    :failed(reason) => fail io.error(path, reason)
  }

  var subfolders = List<Text>()
  for entry in entries {
    name = prefix + entry.text()
    if entry.kind is not :link and roles.is_unfinished(name) { continue }
    if here.stat(entry.text()) is some(stat) {
      @snapshot.entries[name] = stat
      if stat.kind is :folder { subfolders.push(name) }
    } else if entry.kind is not :file or roles.is_sweep_name(name) {
      @escaped = path_in(@folder, name)
    }
  }

  subfolders
}

fn path_in(folder: Path, name: Str) -> Path {
  folder.inside(name) else panic("a folder listed an invalid name")
}
