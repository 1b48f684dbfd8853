// The command line. This module and index_file do all the input and output.
import cli
import io
import system
import ./index_file
import ./report
import ./submission

// Finds integer sequences that are old ones in disguise.
data Options {
  index: cli.File?,  // where the sequences and rulings are kept (default: lookalikes.index)
  command: Command,
}

type Command =
  | submit(file: cli.FileOrDash)  // index new, extended or corrected sequences, and report

Options is cli.Cli { index as "-i --index FILE", command as "COMMAND" }

fn submit(index_path: Path, file: Path?) -> Text {
  batch = submission.parse(io.reader_or_stdin(file).read_all())
  index_file.update(index_path, (edit index) => report.of_submission(index.submit(batch)))
}

fn run(options: Options) -> Text {
  index_path: Path = options.index?.path() else "lookalikes.index"
  match options.command {
    :submit(file) => submit(index_path, file.path())
  }
}

fn complain(exit_code: u8, message: Str) -> u8 {
  io.report(exit_code, "lookalikes: {system.unquoted_line(message)}")
}

fn main() -> u8 {
  options = cli.read<Options>("lookalikes") catch e { return cli.report(e) }
  output = run(options) catch failure {
    return match failure {
      submission.BadLine(bad) => complain(1, bad.message())
      index_file.Damaged(_) => complain(2, "the index file is damaged, or isn't an index")
      io.Error(e) => complain(2, "{e}")
    }
  }

  io.with_stdout(add => add(output)) catch e {
    return complain(3, "the work is saved, but its report is incomplete: {e}")
  }

  0
}
