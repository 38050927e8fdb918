// Reads the user's files and saves a sheet's pictures, so that neither replaces the other.
part of main

fn refuse_to_overwrite(input: io.Stat?, output: cli.File?, option: Str) {
  if input is some(original)
      and output is some(file)
      and io.stat(file.path()) is some(existing)
      and existing.is_same_file(original) {
    fail Failure.bad_input("{option} would overwrite the input")
  }
}

// Refuses a file that a picture would be saved over, even if it comes as standard input.
fn read_input(file: cli.FileOrDash, options: Options) -> Text {
  redirected = if file.path() is none { io.open_stdin() } else { none }
  stat = if file.path() is some(path) {
    io.stat(path)
  } else {
    redirected.map(opened => opened.stat())
  }

  refuse_to_overwrite(stat, options.puzzle, "--puzzle")
  refuse_to_overwrite(stat, options.key, "--key")

  bytes = if redirected is some(opened) {
    opened.read_all()
  } else {
    io.reader_or_stdin(file.path()).read_all()
  }

  text = bytes.utf8() else fail Failure.bad_input("{file.text()} isn't UTF-8 text")
  text.trim_prefix("\u{feff}")
}

fn save(path: Path, svg: Str) { io.save_or_print(path, add => add(svg)) }

fn save_pictures(sheet: Sheet, options: Options) {
  if options.puzzle is some(file) {
    save(file.path(), picture.puzzle_svg(sheet.solved.puzzle, sheet.caption))
  }

  key = options.key else return

  // Two names can only be compared once their file exists.
  if options.puzzle is some(file) and io.is_same_file(file.path(), key.path()) {
    fail Failure.bad_input("--key would overwrite the puzzle")
  }

  save(key.path(), picture.key_svg(sheet.solved, sheet.caption))
}
