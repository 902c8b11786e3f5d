// Helpers for the tests that run the real main on a simulated machine.
import io
import server/scenarios { main_host, read_file, run_command }
import ./main as program
import ./surface { Fold }

pub fn with_tool(scene: fn()) { scenarios.run(program.main, autostart: false, scene) }

// Returns the command line that asks for this exercise.
pub fn arguments_for(fold: Fold, stations: Int, seed: u64) -> Text {
  axis = "--trend {fold.axis.trend} --plunge {fold.axis.plunge}"
  shape = "--wavelength {fold.wavelength} --amplitude {fold.amplitude} --roughness {fold.roughness}"
  upright = "{axis} {shape} --stations {stations} --seed {seed}"
  lean = fold.lean else return upright
  "{upright} --axial-dip {lean.dip} --axial-side {lean.side.name}"
}

// Runs the command, and expects it to print the heading that its options call for, and this table.
pub fn expect_notebook(arguments: Str, columns: Str) {
  bedding = if arguments.contains("--notation dip-direction") {
    "Bedding is in degrees, as dip/dip direction."
  } else {
    "Bedding is in degrees, by the right-hand rule: it dips to the right of the strike."
  }

  var heading = "FIELD NOTEBOOK\n{bedding}\n"
  heading += "Positions are in meters from the middle of the outcrop.\n"
  if arguments.contains("--axial-dip") {
    heading += "Beds get younger the way they dip, unless they're overturned.\n"
  }

  made = run_command(arguments)
  expect made.exit_code == 0
  expect made.stdout == "{heading}\n{columns}\n"
}

pub fn saved_stereonet() -> Text { read_file("stereonet.svg") else panic("nothing was saved") }

// Expects each of these to be the whole of a piece of text in stereonet.svg.
pub fn expect_on_key(lines: [Str]) {
  for line in lines { expect saved_stereonet().contains(">{line}<") }
}

// This includes hidden files.
pub fn all_files() -> Map<Text, List<u8>> {
  // The simulated disk only frees a file that was replaced while it was open at its next call.
  _ = main_host().run_function(() => io.exists("."))
  main_host().edit_disk(disk => disk.files)
}
