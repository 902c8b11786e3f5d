// Decides how the notebook and the stereonet are saved, and saves them. This is the way into the
// folder, which has all of the program's work with files.
import file_changes
import file_details
import io
import ./backup { Backup }
import ./permission
import ./places { is_one_place, is_pipe_or_device, is_printing_to, is_replaceable }

// Where the two outputs go. A notebook that has no path is printed.
pub data Outputs { notebook_path: Path?, stereonet_path: Path }

// The ways that saving can fail, apart from a plain io.Error.
pub type SaveFailure =
  | same_file
  | mixed_pair(cause: io.Error)    // A new notebook is left beside the old stereonet.
  | unknown_pair(cause: io.Error)  // That may be so, but the disk won't say.

pub SaveFailure is Shown {
  fn text(self) -> LogLine {
    match self {
      :same_file => "the notebook and the stereonet need separate files"
      :mixed_pair(cause) =>
        "couldn't write {cause}. The notebook is new, and doesn't go with the old stereonet"
      :unknown_pair(cause) =>
        "couldn't write {cause}. The notebook may be new, and not go with the stereonet"
    }
  }
}

// Fails if one output would replace the other, as far as that shows before either is written.
pub fn Outputs.check_separate(self) {
  is_same_file = match @notebook_path {
    some(notebook_path) => is_one_place(notebook_path, @stereonet_path)
    none => is_printing_to(@stereonet_path)
  }

  if is_same_file { fail SaveFailure.same_file }
}

pub fn Outputs.save(self, notebook: Str, stereonet: Str) {
  claim never uses files except [io.save_or_print, save_both, permission.check, files.read]
  claim never uses Stdout except [io.save_or_print]

  // Two files are only saved together once each has passed the check of its permission.
  claim before save_both(notebook_path, _, stereonet_path, _) {
    permission.check(stereonet_path) returned _ and permission.check(notebook_path) returned _
  }

  if @notebook_path is some(notebook_path) {
    permission.check(@stereonet_path)
    permission.check(notebook_path)
    if is_replaceable(@stereonet_path) and not is_pipe_or_device(notebook_path) {
      return save_both(notebook_path, notebook, @stereonet_path, stereonet)
    }
  }

  // The stereonet goes first, so that it's saved even if the notebook is piped to `head`.
  io.save_or_print(@stereonet_path, add => add(stereonet))
  io.save_or_print(@notebook_path, add => add(notebook))
}

// Saves both files, or leaves both as they were if either can't be written. If it can do neither,
// its failure says so.
fn save_both(notebook_path: Path, notebook: Str, stereonet_path: Path, stereonet: Str) {
  claim never uses files except [save_in_turn, Backup.of, Backup.put_back, files.read]
  claim before Backup.put_back(_, _) { save_in_turn failed }

  (old_stereonet, old_notebook) = (io.stat(stereonet_path), Backup.of(notebook_path))
  save_in_turn(notebook_path, notebook, stereonet_path, stereonet) catch io.Error(cause) {
    // Either save may have failed after its file was in place, though not for a lack of permission.
    // So look at what's there, and put the notebook back if it alone has changed.
    {
      is_notebook_alone_new = not old_notebook.is_unchanged(notebook_path)
        and (cause.reason == :denied or io.stat(stereonet_path) == old_stereonet)
      if is_notebook_alone_new {
        was_put_back = old_notebook.put_back(notebook_path)
        if not was_put_back { fail SaveFailure.mixed_pair(cause) }
      }
    } catch io.Error(_) {
      fail SaveFailure.unknown_pair(cause)
    }

    fail cause
  }
}

// Saves the notebook and then the stereonet, once both have been written out.
fn save_in_turn(notebook_path: Path, notebook: Str, stereonet_path: Path, stereonet: Str) {
  // The notebook isn't touched until the stereonet's draft is on the disk.
  claim before io.save_or_print(_, _) { file_changes.Writer.sync returned _ }
  claim before file_changes.Writer.sync(_) { file_changes.Writer.add returned _ }
  claim never uses files except [
    file_changes.save_by_writer,
    file_changes.Writer.add,
    file_changes.Writer.sync,
    io.save_or_print,
    io.remove,
    files.read,
  ]

  // A file is only removed if it's the one that has just been saved under both names.
  claim before io.remove(_, _) { io.save_or_print returned _ and is_one_place returned true }

  // The draft has a hidden name, and only takes the stereonet's once this closure returns.
  file_changes.save_by_writer(stereonet_path, draft => {
    draft.add(stereonet)
    draft.sync()  // Otherwise a full disk might only show after the notebook has been replaced.
    io.save_or_print(notebook_path, add => add(notebook))

    // Some second names for a file, such as a link to it, only show once the file exists.
    if is_one_place(notebook_path, stereonet_path) {
      io.remove(file_details.resolve_link(notebook_path))
      fail SaveFailure.same_file
    }
  })
}
