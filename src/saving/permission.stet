// Finds out whether an output will be refused, before either one is written.
import io
import unix { FileControl, FileInfo }
import ./places { Target }

// Fails if this user lacks permission to write to `path`, and changes nothing there. Any other
// trouble is left for the write itself to report.
internal fn check(path: Path) {
  rehearse(path) catch e {
    if e.reason == :denied { fail e }
  }
}

// Goes as far toward writing to `path` as it can without changing it.
fn rehearse(path: Path) {
  match Target.of(path) {
    :old_file(file) if is_held_in_place(file) => fail io.Error {
      path: "{path} (it's writable, but can't be replaced)",
      reason: :denied,
    }
    :new_file | :old_file(_) => io.save_with(path, _ => fail io.error(path, :canceled))
    :stream => if FileInfo.check_access(path, :write) is :failed(reason) {
      fail io.error(path, reason)
    }
    :other => {}
  }
}

// Returns true if a file and its folder are writable, and yet no rename may replace it. That's so
// of a colleague's file in a sticky folder, and a save only finds it out at its last step.
fn is_held_in_place(file: Path) -> Bool {
  :ok(folder) = FileInfo.open_parent(file, :manage) else return false
  name = file.name() else return false

  // This can't remove a file. But Linux asks whether the name may be taken away, just as it does
  // for a rename, before it finds that it's not a folder.
  FileControl.check_write_access_in(folder, name.bytes, true) is :done
    and FileControl.remove_folder_in(folder, name.bytes) is :failed(:denied)
}
