// The command line. This module and index_file do all the input and output.
import cli
import io
import system
import ./index { pair_of }
import ./index_file
import ./report
import ./submission

// The only way that a file changes is by a locked, all-or-nothing update of the index.
claim never uses files except [files.read, io.update]
claim never uses io.update except [index_file.update]

// Finds integer sequences that are old ones in disguise.
data Options {
  index: cli.File?,  // where the sequences and rulings are kept (default: lookalikes.index)
  command: Command,
}

type Command =
  | submit(file: cli.FileOrDash)     // index new, extended or corrected sequences, and report
  | list                             // show every remembered match and ruling
  | confirm(one: Text, other: Text)  // rule that two sequences really are related
  | dismiss(one: Text, other: Text)  // rule that they aren't, until one is corrected

Options is cli.Cli { index as "-i --index FILE", command as "COMMAND" }

fn submit(index_path: Path, file: Path?) -> Text {
  // The index isn't touched until the whole input has been parsed.
  claim before io.update(_) { submission.parse returned _ }

  submitted = submission.parse(io.reader_or_stdin(file).read_all())
  index_file.update(index_path, (edit known) => {
    submitted.refuse_bad_revisions(known.sequences)
    outcome = known.submit(submitted.batch)
    report.of_submission(outcome, known.sequences)
  })
}

fn run(options: Options) -> Text {
  index_path: Path = options.index?.path() else "lookalikes.index"
  match options.command {
    :submit(file) => submit(index_path, file.path())
    :list => report.of_index(index_file.load(index_path))
    :confirm(one, other) => index_file.update(index_path, (edit known) => {
      known.confirm(pair_of(one, other))
      report.of_ruling("Confirmed", pair_of(one, other))
    })
    :dismiss(one, other) => index_file.update(index_path, (edit known) => {
      known.dismiss(pair_of(one, other))
      report.of_ruling("Dismissed", pair_of(one, other))
    })
  }
}

fn complain(exit_code: u8, message: Str) -> u8 {
  io.report(exit_code, "lookalikes: {system.unquoted_line(message)}")
}

fn main() -> u8 {
  options = cli.read<Options>("lookalikes") catch e { return cli.report(e) }
  output = run(options) catch failure {
    return match failure {
      submission.BadLine(bad) => complain(1, bad.message())
      index.Refusal(refusal) => complain(1, report.of_refusal(refusal))
      index_file.Damaged(_) => complain(2, "the index file is damaged, or isn't an index")
      io.Error(e) => complain(2, "{e}")
    }
  }

  io.with_stdout(add => add(output)) catch e {
    return complain(3, "any changes are saved, but the report is incomplete: {e}")
  }

  0
}
