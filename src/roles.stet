// Tells what each of a folder's entries is to `replace`, by its name, its kind and its first bytes.
import file_trees
import io
import ./sweeps

pub type Role =
  | sweep     // It's read, judged and copied.
  | unjudged  // It isn't read as a sweep, but may hold one.
  | unread    // It holds no sweep, or was left by an interrupted run.
  | folder    // Its entries have roles of their own.
  | gone      // It had gone when it was opened to tell.

// An interrupted run leaves no link, so a link may hold sweeps whatever its name. So may an entry
// of unknown kind, which may be one.
pub fn role_of(entry: io.WalkEntry) -> Role {
  // Nothing but an ordinary file is opened to tell.
  claim before io.open(path) { path == entry.path and entry.stat.kind is :file }

  match entry.stat.kind {
    :folder if not is_unfinished(entry.name) => :folder
    _ if is_sweep_name(entry.name) => :sweep
    :link | :unknown => :unjudged
    :file if not is_unfinished(entry.name) => match peek(entry.path) {
      :like_a_sweep | :unreadable => :unjudged
      :unlike_a_sweep => :unread
      :gone => :gone
    }
    :file | :folder | :pipe | :socket | :char_device | :block_device => :unread
  }
}

pub fn is_sweep_name(below: Str) -> Bool {
  below.lower_ascii().ends_with(".sweep") and not is_unfinished(below)
}

// What a file's first bytes show. It's like a sweep if they're the whole signature.
pub type Peek = like_a_sweep | unlike_a_sweep | unreadable | gone

pub fn peek(path: Path) -> Peek {
  claim every contents: List<u8> {
    if io.holds(path.display(), contents) and contents.starts_with(sweeps.signature) {
      result is not :unlike_a_sweep
    }
  }

  // No file is taken to have gone unless the system said so.
  claim if result is :gone {
    io.open failed io.Error { reason: :missing, .. }
      or io.File.read_exact failed io.Error { reason: :missing, .. }
  }

  // However large the file is, only its start is read.
  claim never uses files except [io.open, io.File.read_exact]
  claim io.File.read_exact.calls.size <= 1
  claim before io.File.read_exact(_, at, size) { at == 0 and size == sweeps.signature.size }

  start = io.open(path).read_exact(0, sweeps.signature.size) catch e {
    return if e.reason is :missing { :gone } else { :unreadable }
  }

  if start is some(bytes) and bytes == sweeps.signature { :like_a_sweep } else { :unlike_a_sweep }
}

pub fn is_unfinished(below: Str) -> Bool {
  below.split('/').any(name => file_trees.is_unfinished(name))
}
