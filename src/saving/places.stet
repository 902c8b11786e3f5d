// Finds out what an output's name leads to, without changing anything.
import file_details
import io

// What a write would reach, once any link is followed.
internal type Target =
  | new_file
  | old_file(path: Path)
  | stream  // This is a named pipe or a device, such as a terminal.
  | other   // This is anything else, such as a folder, or a descriptor that's already open.

internal fn Target.of(path: Path) -> Target {
  // A link to a standard stream is denied here, and a descriptor such as /dev/fd/3 stays a link.
  resolved = file_details.resolve_link(path) catch io.Error { reason: :denied | :invalid, .. } {
    return :other
  }

  match io.stat_no_follow(resolved)?.kind {
    none => :new_file
    some(:file) => :old_file(resolved)
    some(:pipe | :char_device) => :stream
    else => :other
  }
}

// Returns true if a write to `path` replaces or creates an ordinary file, perhaps through a link.
internal fn is_replaceable(path: Path) -> Bool { Target.of(path) is :new_file | :old_file(_) }

// Unlike a Target, this looks through a descriptor to what it has open.
internal fn is_pipe_or_device(path: Path) -> Bool {
  io.stat(path)?.kind is some(:pipe | :socket | :char_device)
}

// Returns true if both names lead to one file or pipe, which may not exist yet.
internal fn is_one_place(first: Path, second: Path) -> Bool {
  // Full paths are only compared as a last resort, since a pipe such as >(command) has none.
  if io.exists(first) or io.exists(second) { return io.is_same_file(first, second) }
  io.is_within(first, second) and io.is_within(second, first)
}

// Returns true if standard output is redirected to this file. Saving the file would then lose
// what's printed, which can't happen with a pipe or a terminal.
internal fn is_printing_to(path: Path) -> Bool {
  io.is_same_file("/dev/stdout", path) and io.stat(path)?.kind == :file
}
