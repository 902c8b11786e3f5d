// Finds out whether an output will be refused, before either one is written.
import file_details
import io
import unix { FileControl, FileInfo }

// Fails if this user lacks permission to write to `path`, and changes nothing there. Any other
// trouble is left for the write itself to report.
internal fn check(path: Path) {
  rehearse(path) catch e {
    if e.reason == :denied { fail e }
  }
}

// Goes as far toward writing to `path` as it can without changing it.
fn rehearse(path: Path) {
  // Links to the standard streams end here, and descriptors stay links. Both are already open.
  target = file_details.resolve_link(path) catch _ { return }
  match io.stat_no_follow(target)?.kind {
    some(:file) if is_held_in_place(target) => fail io.Error {
      path: "{path} (it's writable, but can't be replaced)",
      reason: :denied,
    }
    none | some(:file) => io.save_with(path, _ => fail io.error(path, :canceled))
    some(:pipe | :char_device) => if FileInfo.check_access(path, :write) is :failed(reason) {
      fail io.error(path, reason)
    }
    else => {}
  }
}

// Returns true if a file and its folder are writable, and yet no rename may replace it. That's so
// of a colleague's file in a sticky folder, and a save only finds it out at its last step.
fn is_held_in_place(file: Path) -> Bool {
  :ok(folder) = FileInfo.open_parent(file, :manage) else return false
  name = file.name() else return false

  // This can't remove a file. But Linux asks whether the name may be taken away, just as it does
  // for a rename, before it finds that it's not a folder.
  FileControl.check_write_access_in(folder, name.bytes, true) is :done
    and FileControl.remove_folder_in(folder, name.bytes) is :failed(:denied)
}
