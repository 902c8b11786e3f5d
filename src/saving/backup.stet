// Remembers a file as it was, so that a save can be undone.
import file_details
import io

// An open file can still be read once it's been replaced, so nothing is copied until it's needed.
internal type Backup { stat: io.Stat?, contents: io.File? }

internal fn Backup.of(path: Path) -> Backup {
  // A file that can't be read may still be saved. It just can't be put back.
  Backup { stat: io.stat(path), contents: some(io.open(path)) catch _ { none } }
}

internal fn Backup.is_unchanged(self, path: Path) -> Bool { io.stat(path) == @stat }

// Gives the file its old contents, or removes it if it wasn't there. Returns false if it couldn't,
// and only fails if there's no telling.
internal fn Backup.put_back(self, path: Path) -> Bool {
  replacement = io.stat(path)
  match @contents {
    some(contents) => io.save_with(path, add => contents.read_with(chunk => add(chunk)))
    none if @stat is none => io.remove(file_details.resolve_link(path))
    none => return false
  } catch _ {
    // The failure may have followed the change.
    return io.stat(path) != replacement
  }

  true
}
