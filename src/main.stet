// The command line. This module and index_file do all the input and output.
import cli
import io
import system
import ./index
import ./index_file
import ./pairs { pair_of }
import ./report
import ./submission { Submission }

// The only way that a file changes is by a locked, all-or-nothing update of the index.
claim never uses files except [files.read, io.update]
claim never uses io.update except [index_file.update]

// Finds integer sequences that are old ones in disguise.
data Options {
  index: cli.File?,  // where the sequences and rulings are kept (default: lookalikes.index)
  command: Command,
}

type Command =
  | submit(file: cli.FileOrDash)     // index new, extended or corrected sequences, and report
  | bfiles(files: Files)             // the same, from a b-file for each sequence
  | list                             // show every remembered match and ruling
  | confirm(one: Text, other: Text)  // rule that two sequences really are related
  | dismiss(one: Text, other: Text)  // rule that they aren't, until one is corrected
  | remove(name: Text)               // take a sequence out of the index, with its matches

type Files = List<cli.File> where it.size > 0

Options is cli.Cli { index as "-i --index FILE", command as "COMMAND" }

fn record(index_path: Path, submitted: Submission) -> Text {
  index_file.update(index_path, (edit known) => {
    submitted.refuse_bad_versions(known.sequences, known.removed)
    outcome = known.submit(submitted.batch)
    report.of_submission(outcome, known.sequences)
  })
}

fn submit(index_path: Path, file: Path?) -> Text {
  // The index isn't touched until the whole input has been parsed.
  claim before io.update(_) { submission.parse returned _ }

  record(index_path, submission.parse(io.reader_or_stdin(file).read_all()))
}

fn read_bfiles(files: [cli.File]) -> Submission {
  // A wrong command line is refused whatever the files hold.
  for file in files { _ = submission.name_for_bfile(file.text()) }

  var submitted = Submission.empty()
  for file in files {
    submitted.add_bfile(file.text(), io.reader(file.path()).read_all())
  }

  submitted
}

fn submit_bfiles(index_path: Path, files: [cli.File]) -> Text {
  // The index isn't touched until every file has been parsed.
  claim before io.update(_) { read_bfiles returned _ }

  record(index_path, read_bfiles(files))
}

fn run(options: Options) -> Text {
  index_path: Path = options.index?.path() else "lookalikes.index"
  match options.command {
    :submit(file) => submit(index_path, file.path())
    :bfiles(files) => submit_bfiles(index_path, files)
    :list => report.of_index(index_file.load(index_path))
    :confirm(one, other) => index_file.update(index_path, (edit known) => {
      known.confirm(pair_of(one, other))
      report.of_ruling("Confirmed", pair_of(one, other))
    })
    :dismiss(one, other) => index_file.update(index_path, (edit known) => {
      known.dismiss(pair_of(one, other))
      report.of_ruling("Dismissed", pair_of(one, other))
    })
    :remove(name) =>
      index_file.update(index_path, (edit known) => { report.of_removal(name, known.remove(name)) })
  }
}

fn complain(exit_code: u8, message: Str) -> u8 {
  io.report(exit_code, "lookalikes: {system.unquoted_line(message)}")
}

fn main() -> u8 {
  options = cli.read<Options>("lookalikes") catch e { return cli.report(e) }
  output = run(options) catch failure {
    return match failure {
      submission.BadInput(bad) => complain(1, bad.message())
      submission.BadFileName(bad) => complain(2, bad.message())
      index.Refusal(refusal) => complain(1, report.of_refusal(refusal))
      index_file.Damaged(_) => complain(2, "the index file is damaged, or isn't an index")
      io.Error(e) => complain(2, "{e}")
    }
  }

  io.with_stdout(add => add(output)) catch e {
    return complain(3, "any changes are saved, but the report is incomplete: {e}")
  }

  0
}
