// What one look at a folder saw, to be compared with a later look.
import system { Stat }

pub data Snapshot {
  folder: Stat?,                     // The folder itself.
  entries: Map<Text, Stat> = Map(),  // All that's in it, at any depth, by name.
}

// Whether the folder and all of its subfolders are as they were, so that no name has come or gone.
pub fn Snapshot.has_same_folders_as(self, earlier: Snapshot) -> Bool {
  @folder == earlier.folder
    and @entries.all((name, stat) => stat.kind is not :folder or earlier.entries.get(name) == stat)
}
