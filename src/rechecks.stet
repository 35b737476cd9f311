// Makes sure that a listing still has all of a folder's sweeps, once they've been judged.
//
// No look at a folder is instant, so a sweep that's moved can dodge one. A look is known to be
// whole only if no subfolder has changed by the next. But photographs change subfolders too, and
// mustn't stop a run, so enough looks that all agree will also do.
import io
import system { Stat }
import unix { FileInfo }
import ./listings { Listing, changed_during_run }
import ./roles

const max_looks = 20

// A folder of photographs may go in the middle of a look now and then. If that keeps happening, it
// can't be told from a folder of sweeps that keeps being renamed.
const max_spoiled_looks = 6

// Fails if a sweep has come, gone or changed, or if anything else has come that may hold one.
pub fn confirm(folder: Path, listing: Listing) {
  var earlier = copy listing.stats, spoiled_looks = 0
  for _ in 0..max_looks {
    Look { stats, escaped } = look_at(folder, listing)
    compare(folder, listing, stats)
    if escaped is some(name) {
      spoiled_looks += 1
      if spoiled_looks > max_spoiled_looks { fail changed_during_run(path_in(folder, name)) }
    } else if stats.all((name, stat) => stat.kind is not :folder or earlier.get(name) == stat) {
      return
    }

    earlier = stats
  }
}

fn compare(folder: Path, listing: Listing, stats: Map<Text, Stat>) {
  for sweep in listing.sweeps {
    if stats.get(sweep.name) != sweep.stat { fail changed_during_run(sweep.path) }
  }

  for name, stat in stats {
    if stat.kind is :folder or listing.stats.get(name) == stat { continue }
    path = path_in(folder, name)
    role = roles.role_of(io.WalkEntry { name, path, stat })
    if role == :sweep or (role == :unjudged and not listing.unjudged.has(name)) {
      fail changed_during_run(path)
    }
  }
}

// `stats` is as in a Listing. `escaped` names something that may hold a sweep, but had gone before
// it could be examined.
data Look { stats: Map<Text, Stat> = Map(), escaped: Text? = none }

// io.walk won't do here, since it passes over whatever goes while it's walking, without a word.
fn look_at(folder: Path, listing: Listing) -> Look {
  var look = Look {}, pending: List<Text> = [""]
  if io.stat(folder) is some(stat) { look.stats[""] = stat }
  while pending.pop() is some(below) {
    var subfolders = look.add_entries(folder, below) catch e {
      if e.reason is not :missing | :not_folder { fail e }
      look.escaped = below
      continue
    }

    // A subfolder that's changing may not last, so it's entered before large or settled ones.
    subfolders.sort_by(
      name => (listing.stats.get(name) != look.stats[name], -look.stats[name].size)
    )
    pending.append(subfolders)
  }

  look
}

// Adds what's directly in one folder, and returns its subfolders.
fn Look.add_entries(edit self, folder: Path, below: Str) -> List<Text> {
  here = io.Folder.open_to_read(path_in(folder, below))
  entries = match FileInfo.read_folder(here.handle) {
    :ok(found) => found
    :failed(reason) => fail io.error(path_in(folder, below), reason)
  }

  var subfolders = List<Text>()
  for entry in entries {
    name = if below.is_empty() { entry.text() } else { "{below}/{entry.text()}" }
    if entry.kind is not :link and roles.is_unfinished(name) { continue }
    if here.stat(entry.text()) is some(stat) {
      @stats[name] = stat
      if stat.kind is :folder { subfolders.push(name) }
    } else if entry.kind is not :file or roles.is_sweep_name(name) {
      @escaped = name
    }
  }

  subfolders
}

fn path_in(folder: Path, name: Str) -> Path {
  if name.is_empty() { return folder }
  folder.inside(name) else panic("a folder listed an invalid name")
}
