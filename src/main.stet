// Reads the command line and the drawing, and writes the puzzle and its answer. No other module
// uses a port.
import cli
import io
import system
import ./fitting { GridSize }
import ./layout { Paper, SquareSize }
import ./pages { Page }
import ./puzzle { Puzzle, Settings }
import ./svg/drawing
import ./turning { Percent }

// Turns a line drawing into shuffled, labeled squares to copy. The drawing is an SVG file, or - for
// standard input.
data Options {
  drawing: cli.FileOrDash,
  out: cli.File?,            // where to save the puzzle, in place of printing it
  answer: cli.File?,         // where to save the answer page, which is then left out of the puzzle
  squares: GridSize = 6,     // how many squares along the grid's longer side
  square_size: SquareSize?,  // each square's side in millimeters, on as many sheets as that takes
  turn: Percent = 0,         // what percentage of the tiles to turn, for older pupils
  pages: List<Page>,         // make only this page, and repeat it for more
  paper: Paper = :a4,        // the size of the pages
  seed: Int = 1,             // another number gives another shuffle
}

Options is cli.Cli {
  drawing as "DRAWING",
  out as "-o --out FILE",
  answer as "--answer FILE",
  squares as "-n --squares N",
  square_size as "--size MM",
  turn as "-t --turn PERCENT",
  pages as "-p --page",
  paper as "--paper"
}

// Chromium prints each A4 page a little higher than the last, by 8 mm at the sixtieth.
const max_sheets = 60

type Failure =
  | answer_asked_twice
  | bad_drawing(Text)
  | cannot_read(Text)
  | too_many_sheets(Int)
  | would_overwrite(option: Text)
  | one_file_for_both
  | cannot_write(Text)
  | cannot_write_answer(Text)

// The teacher's drawing as it was read, which no save may replace. Standard input has no path.
data Original { path: Path?, bytes: List<u8> }

// The puzzle, with the file that it's saved in unless it's printed.
data Handout { svg: Text, file: Path? }

// The answer page, with the file that `--answer` names.
data AnswerKey { svg: Text, file: Path }

// Only one function can change a file, and it replaces a file whole or not at all. It's called only
// once that very file is known not to hold the drawing that was read.
claim never uses files except [files.read, io.save_or_print]

claim before io.save_or_print(target, _) {
  any io.Reader.read_all(_, _) returned input { last would_overwrite(target, input) returned false }
}

fn warn(messages: [Text]) {
  claim io.print_error.calls.size == messages.size

  for message in messages { io.print_error("scramble: {message}") }
}

// This goes by contents, so it also knows the drawing behind a link or on standard input.
fn would_overwrite(out: Path?, bytes: [u8]) -> Bool {
  target = out else return false
  existing = io.stat(target) else return false
  existing.kind is :file and existing.size == bytes.size and io.read(target) == bytes
}

fn refuse_if_original(option: Str, out: Path?, original: Original) {
  if would_overwrite(out, original.bytes) { fail Failure.would_overwrite(option) }

  // The drawing may have been edited since it was read.
  if out is some(target) and original.path is some(input) and io.is_same_file(target, input) {
    fail Failure.would_overwrite(option)
  }
}

fn save(handout: Handout, original: Original) {
  // Nothing is written until the output is known not to be the drawing.
  claim before io.save_or_print(_, _) { would_overwrite returned false }

  {
    refuse_if_original("--out", handout.file, original)
    io.save_or_print(handout.file, add => add(handout.svg))
  } catch io.Error(e) {
    fail Failure.cannot_write("{e}")
  }
}

// Neither file has to be there yet.
fn is_one_file(first: Path, second: Path) -> Bool {
  if io.exists(first) or io.exists(second) { return io.is_same_file(first, second) }
  io.is_within(first, second) and io.is_within(second, first)
}

// The answer's file has been begun, so a path that fails here is the puzzle's.
fn refuse_one_file_for_both(out: Path?, answer_file: Path) {
  target = out else return
  is_shared = is_one_file(target, answer_file) catch e { fail Failure.cannot_write("{e}") }
  if is_shared { fail Failure.one_file_for_both }
}

// Only writing shows that the shell's >, or a link to a missing file, leads to the same place.
fn refuse_if_changed(answer_file: Path, earlier: io.Stat?) {
  if io.stat(answer_file) is some(now) and now.kind is :file and earlier != now {
    fail Failure.cannot_write_answer(
      "its file changed as the puzzle was written, so choose another name"
    )
  }
}

fn save_apart_from(answer_file: Path, handout: Handout, original: Original) {
  refuse_one_file_for_both(handout.file, answer_file)
  earlier = io.stat(answer_file)
  save(handout, original)
  refuse_if_changed(answer_file, earlier)
}

// The answer's file is begun before the puzzle is saved, and finished after it. So a wrong name for
// either leaves both as they were, and the old answer still matches the old tiles.
fn save_with_answer(handout: Handout, key: AnswerKey, original: Original) {
  {
    refuse_if_original("--answer", key.file, original)
    io.save_or_print(key.file, add => {
      save_apart_from(key.file, handout, original)
      add(key.svg)
    })
  } catch io.Error(e) {
    fail Failure.cannot_write_answer("{e}")
  }
}

fn puzzle_pages(named: [Page], is_answer_apart: Bool) -> List<Page> {
  claim if is_answer_apart and not named.has(:answer) { not result.has(:answer) }

  if not named.is_empty() { return named }
  if is_answer_apart { [:tiles, :grid] } else { Page.all }
}

fn refuse_too_many_sheets(made: Puzzle, chosen: [Page]) {
  count = chosen.sum(page => pages.sheet_count(made, page))
  if count > max_sheets { fail Failure.too_many_sheets(count) }
}

fn run(options: Options) {
  // No puzzle is written until every warning has been given.
  claim before io.save_or_print(_, _) {
    any drawing.read(_) returned seen { warn(seen.warnings) returned _ }
  }

  claim before io.save_or_print(_, _) {
    any puzzle.Puzzle.warnings(_) returned messages { warn(messages) returned _ }
  }

  // The file that the drawing is named by is never written, whatever it holds by then.
  claim before io.save_or_print(target, _) {
    if target is some(out) and options.drawing.path() is some(input) {
      last io.is_same_file(out, input) returned false
    }
  }

  // With --answer, both files are drawn from one puzzle. The pupils' has no answer page, and the
  // teacher's has nothing else.
  claim puzzle.make.calls.size <= 1
  claim before pages.render(drawn, _) { puzzle.make returned drawn }
  claim before save(handout, _) {
    any pages.render(_, shown) returned text {
      text == handout.svg and (options.answer is none or not shown.has(:answer))
    }
  }

  claim before save_with_answer(_, key, _) {
    any pages.render(_, shown) returned text { text == key.svg and shown == [:answer] }
  }

  if options.answer is not none and options.pages.has(:answer) { fail Failure.answer_asked_twice }

  bytes = io.reader_or_stdin(options.drawing.path()).read_all() catch e {
    fail Failure.cannot_read("{e}")
  }

  original = Original { path: options.drawing.path(), bytes }

  // Only comments and titles are likely to be in another encoding, and neither is drawn.
  found = drawing.read(original.bytes.utf8_lossy()) catch e {
    fail Failure.bad_drawing("line {e.line}: {e.message}")
  }

  warn(found.warnings)

  settings = Settings {
    squares: options.squares,
    square_size: options.square_size,
    paper: options.paper,
    seed: options.seed,
    turned: options.turn,
  }

  made = puzzle.make(found.outlines, settings) catch e { fail Failure.bad_drawing(e.message) }
  warn(made.warnings())

  chosen = puzzle_pages(options.pages, options.answer is not none)
  if options.square_size is not none {
    refuse_too_many_sheets(made, chosen)
    io.print_error("scramble: {made.paper_needed()}")
  }

  handout = Handout { svg: pages.render(made, chosen), file: options.out?.path() }
  if options.answer is some(file) {
    key = AnswerKey { svg: pages.render(made, [:answer]), file: file.path() }
    save_with_answer(handout, key, original)
  } else {
    save(handout, original)
  }
}

fn report_error(exit_code: u8, message: Str) -> u8 {
  io.report(exit_code, "scramble: {system.unquoted_line(message)}")
}

fn main() -> u8 {
  options = cli.read<Options>("scramble") catch e { return cli.report(e) }
  run(options) catch failure {
    return match failure {
      :answer_asked_twice =>
        report_error(2, "--answer saves the answer by itself, so leave out --page answer")
      :bad_drawing(message) => report_error(1, message)
      :cannot_read(message) => report_error(2, message)
      :too_many_sheets(count) => report_error(
        2,
        "that takes {count} sheets, and {max_sheets} is the most, "
          + "so try a smaller --size or fewer pages",
      )
      :would_overwrite(option) =>
        report_error(2, "{option} is the drawing itself, so choose another name")
      :one_file_for_both =>
        report_error(2, "--out and --answer are the same file, so choose another name")
      :cannot_write(message) => report_error(3, "the puzzle wasn't written: {message}")
      :cannot_write_answer(message) => report_error(3, "the answer wasn't written: {message}")
    }
  }

  0
}
