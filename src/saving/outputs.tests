// Where the two outputs go, and what a failed save leaves. The scripts in test/ try what the
// simulated disk lacks, such as pipes, descriptors and sticky folders.
import unix { FileInfo }
import server/scenarios {
  CommandResult, main_host, read_file, run_command, start_command, write_file,
}
import /src/helpers { all_files, expect_on_key, saved_stereonet, with_tool }

test "the notebook is printed, or saved where it's asked for" with scenarios {
  with_tool(() => {
    printed = run_command("--stations 7")
    expect printed.exit_code == 0 and printed.stdout.lines().size == 5 + 7
    saved = run_command("--stations 7 --notebook notes.txt")
    expect saved.exit_code == 0 and saved.stdout == ""
    expect read_file("notes.txt") == printed.stdout
  })
}

test "the stereonet is saved in stereonet.svg, or where it's asked for" with scenarios {
  with_tool(() => {
    expect run_command("--trend 125 --plunge 30 --roughness 0 --stereonet key.svg").exit_code == 0
    expect read_file("stereonet.svg") is none
    expect run_command("--trend 125 --plunge 30 --roughness 0").exit_code == 0
    expect read_file("key.svg") == saved_stereonet()
    expect_on_key([
      "True axis: trend 125°, plunge 30°",
      "Recovered axis: trend 125°, plunge 30°",
      "Best-fit girdle: strike 215°, dip 60°",
    ])
  })
}

test "a reader that goes away ends the tool with 141, and still leaves a key" with scenarios {
  with_tool(() => {
    process = start_command("")
    process.close_output()
    expect process.wait_for_exit(1m) == 141
    expect saved_stereonet().ends_with("</svg>\n")
  })
}

test "two runs that save to the same files at once both finish, and leave each file whole"
    with scenarios {
  with_tool(() => {
    made = [1, 2].map(seed => (run_command("--seed {seed}").stdout, saved_stereonet()))
    write_file("notes.txt", "old")
    simulate(only: [], () => {
      runs = [1, 2].map(seed => start_command("--seed {seed} --notebook notes.txt"))
      for process in runs { expect process.wait_for_exit(1m) == 0 }
    })

    expect made.any(pair => read_file("notes.txt") == pair.0)
    expect made.any(pair => saved_stereonet() == pair.1) and all_files().size == 2
  })
}

// What an output's name leads to before a run.
type Place =
  | new_file
  | old_file
  | link_to_new_file
  | link_to_old_file
  | missing_folder
  | link_to_missing_folder
  | folder
  | file_as_folder
  | read_only_file
  | read_only_folder

fn Place.is_writable(self) -> Bool {
  self is :new_file | :old_file | :link_to_new_file | :link_to_old_file
}

// Sets the place up in a folder of its own, and returns the name to give the command.
fn Place.make(self, folder: Path) -> Text {
  main_host().run_function(() => {
    io.make_folders(folder)
    io.save("{folder}/old", "last week's")
    match self {
      :link_to_new_file => file_details.make_symlink("new", "{folder}/link")
      :link_to_old_file => file_details.make_symlink("old", "{folder}/link")
      :link_to_missing_folder => file_details.make_symlink("absent/new", "{folder}/link")
      :read_only_file => file_details.chmod("{folder}/old", 0o444)
      :read_only_folder => file_details.chmod(folder, 0o555)
      else => {}
    }
  })

  match self {
    :new_file | :read_only_folder => "{folder}/new"
    :old_file | :read_only_file => "{folder}/old"
    :link_to_new_file | :link_to_old_file | :link_to_missing_folder => "{folder}/link"
    :missing_folder => "{folder}/absent/new"
    :folder => "{folder}"
    :file_as_folder => "{folder}/old/new"
  }
}

// Runs the command, and expects it to write both files and no others, or else to change nothing.
fn run_all_or_nothing(stations: Int, notes: Str, key: Str) -> CommandResult {
  before = all_files()
  outcome = run_command("--stations {stations} --notebook {notes} --stereonet {key}")
  after = all_files()
  changed = after.filter_map((name, now) => if before.get(name) == now { none } else { copy now })
  expect before.all((name, _) => after.has(name))
  expect changed.size == if outcome.exit_code == 0 { 2 } else { 0 }
  if outcome.exit_code == 0 {
    expect changed.any(file => file.starts_with("<svg") and file.ends_with("</svg>\n"))
    expect changed.any(
      file => file.starts_with("FIELD") and file.count(c => c == '\n') == 5 + stations
    )
  }

  outcome
}

// These give one file two names.

test "one output can't overwrite the other" with scenarios {
  with_tool(() => {
    for arguments in ["--notebook stereonet.svg", "--notebook a --stereonet ./a"] {
      refused = run_command(arguments)
      expect refused.exit_code == 2 and refused.stderr.contains("need separate files")
    }

    expect read_file("a") is none and read_file("stereonet.svg") is none
  })
}

test "an old file that's named twice is left as it was" with scenarios {
  with_tool(() => {
    write_file("key.svg", "the old key\n")
    before = all_files()
    expect run_command("--notebook key.svg --stereonet ./key.svg") == CommandResult {
      exit_code: 2,
      stderr: "outcrop: the notebook and the stereonet need separate files (see --help)\n",
    }

    expect all_files() == before
  })
}

test "the notebook can't overwrite the stereonet on a disk that ignores case" with scenarios {
  with_tool(() => {
    main_host().edit_disk(disk => { disk.ignores_case = true })
    refused = run_command("--notebook KEY --stereonet key")
    expect refused.exit_code == 2 and refused.stderr.contains("need separate files")
    expect read_file("key") is none and read_file("KEY") is none
  })
}

test "a file that's named twice on a disk that ignores case is left as it was" with scenarios {
  with_tool(() => {
    main_host().edit_disk(disk => { disk.ignores_case = true })
    write_file("key", "last week's")
    expect run_command("--notebook KEY --stereonet key").exit_code == 2
    expect read_file("key") == "last week's"
  })
}

test "two names for one new file are refused, and neither is left" with scenarios {
  (notes, key) =
    each(("a/new", "a/link"), ("a/link", "a/new"), ("a/link", "a/LINK"), ("a/NEW", "a/new"))
  with_tool(() => {
    main_host().edit_disk(disk => { disk.ignores_case = true })
    _ = Place.link_to_new_file.make("a")
    refused = run_all_or_nothing(3, notes, key)
    expect refused.exit_code == 2 and refused.stderr.contains("need separate files")
  })
}

test "a folder isn't mistaken for the notebook that's to go in it" with scenarios {
  with_tool(() => {
    refused = run_command("--notebook notes.txt --stereonet .")
    expect refused.exit_code == 3 and refused.stderr.starts_with("outcrop: couldn't write \".\"")
  })
}

// These name a place that can't be written.

test "a file that can't be saved is reported" with scenarios {
  with_tool(() => {
    for option in ["--notebook", "--stereonet"] {
      expect run_command("{option} absent/file") == CommandResult {
        exit_code: 3,
        stderr: "outcrop: couldn't write \"absent/file\": no such file or folder\n",
      }
    }
  })
}

test "the old key is kept if the notebook's folder is missing" with scenarios {
  with_tool(() => {
    write_file("key.svg", "the old key\n")
    write_file("notes.txt", "the old notebook\n")
    expect run_command("--seed 2 --notebook missing/notes.txt --stereonet key.svg")
      == CommandResult {
        exit_code: 3,
        stderr: "outcrop: couldn't write \"missing/notes.txt\": no such file or folder\n",
      }

    expect read_file("key.svg") == "the old key\n"
      and read_file("notes.txt") == "the old notebook\n"
  })
}

test "no key is left if a folder is in the notebook's place" with scenarios {
  with_tool(() => {
    write_file("class/list.txt", "names\n")
    expect run_command("--seed 2 --notebook class --stereonet new.svg") == CommandResult {
      exit_code: 3,
      stderr: "outcrop: couldn't write \"class\": it's a folder\n",
    }

    expect read_file("new.svg") is none and read_file("class/list.txt") == "names\n"
  })
}

test "wherever the two files go, both are written or neither" with scenarios {
  (notes_place, key_place) = (each(Place.all), each(Place.all))
  with_tool(() => {
    (notes, key) = (notes_place.make("a"), key_place.make("b"))
    outcome = run_all_or_nothing(3, notes, key)
    expect outcome.exit_code
      == if notes_place.is_writable() and key_place.is_writable() { 0 } else { 3 }
    blamed = [(notes, notes_place), (key, key_place)].filter(((name, _)) => {
      outcome.stderr.contains("couldn't write \"{name}")
    })

    expect blamed.size == if outcome.exit_code == 0 { 0 } else { 1 }
    expect blamed.all(((_, place)) => not place.is_writable())
  })
}

// These fail part of the way through a save.

test "whenever the disk fills up, both files are written or neither" with scenarios {
  place = each(Place.new_file, :old_file)
  stations = each(3, 2000)  // The longer outputs don't fit in a buffer.
  with_tool(() => {
    printed = run_command("--stations {stations}").stdout
    (notes_size, key_size) = (printed.size, saved_stereonet().size)
    room = each(0, notes_size, key_size, notes_size + key_size) + each(-1, 0, 1)
    (notes, key) = (place.make("a"), place.make("b"))
    main_host().edit_disk(disk => { disk.free_bytes = max(room, 0) })
    outcome = run_all_or_nothing(stations, notes, key)
    expect outcome.exit_code == if room >= notes_size + key_size { 0 } else { 3 }
  })
}

test "a kill or a failing disk leaves each file whole, and the old key until last" with scenarios {
  with_tool(() => {
    (notes, key) = (run_command("--stations 3").stdout, saved_stereonet())
    write_file("notes.txt", "old")
    write_file("key.svg", "old")
    outcome = simulate(() => run_command("--stations 3 --notebook notes.txt --stereonet key.svg"))
    left = (read_file("notes.txt") else "", read_file("key.svg") else "")
    expect left == (notes, key) or outcome.exit_code != 0
    expect left == ("old", "old") or left == (notes, "old") or left == (notes, key)
  })
}

// The disk's calls that saving both files makes, and how many times, up to the last rename.
const steps_of_saving = [
  ("Disk.draft", 4),
  ("Disk.write_at", 2),
  ("Disk.sync_yielding", 4),
  ("Disk.publish", 2),
]

test "permission that's lost at any step leaves both files as they were" with scenarios {
  (notes_place, key_place) = (
    each(Place.new_file, :old_file, :link_to_new_file, :link_to_old_file),
    each(Place.new_file, :old_file),
  )
  (step, times) = each(steps_of_saving)
  fault = "error({step}, {each(1..=times)}, failed(denied))"
  with_tool(() => {
    (notes, key) = (notes_place.make("a"), key_place.make("b"))
    before = all_files()
    refused = simulate(replay: fault, () => run_command("--notebook {notes} --stereonet {key}"))
    expect refused.exit_code == 3 and all_files() == before

    // This is the sync of the notebook's folder, which follows its rename.
    is_late = fault.starts_with("error(Disk.sync_yielding, 3,")
    expect refused.stderr.ends_with(if is_late { "an error\n" } else { ": access is denied\n" })
  })
}

test "a failure says that the notebook is new just when it's left beside the old key"
    with scenarios {
  place = each(Place.new_file, :old_file)
  with_tool(() => {
    (notes, key) = (place.make("a"), place.make("b"))
    before = (read_file(notes), read_file(key))
    outcome = simulate(only: [:error], () => {
      run_command("--stations 3 --notebook {notes} --stereonet {key}")
    })

    is_mixed = read_file(notes) != before.0 and read_file(key) == before.1
    if is_mixed { expect outcome.exit_code == 3 }
    if outcome.stderr.contains("The notebook may be new") {
      expect FileInfo.stat.calls.any(call => call.result is :failed(:other))
    } else {
      expect outcome.stderr.contains("The notebook is new") == is_mixed
    }
  })
}

test "if the old notebook can't be put back either, the message says so" with scenarios {
  with_tool(() => {
    write_file("notes.txt", "old")
    write_file("key.svg", "old")
    faults = "error(Disk.publish, 2, failed(other)), error(Disk.publish, 3, failed(other))"
    outcome =
      simulate(replay: faults, () => run_command("--notebook notes.txt --stereonet key.svg"))
    expect outcome == CommandResult {
      exit_code: 3,
      stderr: "outcrop: couldn't write \"key.svg\": the system reported an error. The notebook is new, and doesn't go with the old stereonet\n",
    }

    expect read_file("key.svg") == "old" and read_file("notes.txt") == run_command("").stdout
  })
}

test "a disk whose syncs stop working leaves no mixed pair unless it says so" with scenarios {
  (place, good_syncs) = (each(Place.new_file, :old_file), each(0..8))
  with_tool(() => {
    (notes, key) = (place.make("a"), place.make("b"))
    before = (read_file(notes), read_file(key))
    main_host().edit_disk(disk => { disk.syncs_before_failure = good_syncs })
    outcome = run_command("--stations 3 --notebook {notes} --stereonet {key}")
    is_mixed = (read_file(notes) == before.0) != (read_file(key) == before.1)
    expect outcome.stderr.contains("The notebook is new") == is_mixed
  })
}
