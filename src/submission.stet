// Reads submitted sequences. Each line of an ordinary file has a name and then the terms:
//
//     A000045 ,0,1,1,2,3,5,8,
//     A000040@1 ,2,3,5,7,
//     lucas: 2, 1, 3, 4, 7
//
// A b-file is for one sequence, and each of its lines has an n and a term.
import ./batches { Batch }
import ./sequence { Offset, Sequence, Version }
import ./terms { Terms }

// `origins` has an entry for each sequence of the batch, in the same order.
pub data Submission { batch: Batch, origins: List<Origin> }

// Where a sequence was written.
pub data Origin {
  file: Text?,  // if it's a b-file
  line_number: Int,
  unended_line: Int?,  // if the input stops among its terms, with no line ending
}

pub type Problem =
  | not_utf8
  | bad_name
  | bad_offset
  | no_terms
  | bad_term(position: Int)
  | repeated_name(Text)
  | maybe_cut(name: Text)
  | no_common_term(name: Text)
  | late_correction(name: Text, stored_offset: Offset)
  | not_n_and_term
  | wrong_n(expected: Int)
  | repeated_file(name: Text)

// The line is none if the fault lies with a b-file as a whole.
pub data BadInput { file: Text?, line_number: Int?, problem: Problem }

pub fn BadInput.message(self) -> Text {
  reason = match @problem {
    :not_utf8 => "it isn't UTF-8"
    :bad_name => "expected a name: a letter, and then letters, digits, '_', '-' or '.'"
    :bad_offset => "the offset isn't an integer of at most 15 digits"
    :no_terms => "the sequence has no terms"
    :bad_term(position) => "term {position}, counting from 0, isn't an integer"
    :repeated_name(name) => "{name} is on an earlier line too"
    :maybe_cut(name) => {
      "it would change {name}, but has no line ending, so it may have been cut short"
    }
    :no_common_term(name) => {
      "this version of {name} shares no n with the stored one, and begins differently"
    }
    :late_correction(name, stored_offset) => {
      "this version of {name} disagrees with the stored one, and begins later. To correct it, "
        + "send the whole sequence at its stored offset, {stored_offset}, and renumber it afterwards"
    }
    :not_n_and_term => "expected two integers, n and a term"
    :wrong_n(expected) => "expected n = {expected}"
    :repeated_file(name) => "an earlier file is for {name} too"
  }

  file = if @file is some(path) { "{path}: " } else { "" }
  line = if @line_number is some(number) { "line {number}: " } else { "" }
  file + line + reason
}

const name_end = ascii_set(" \t,:")
const name_characters = ascii_set_where(c => c.is_letter() or c.is_digit() or c is '_' | '-' | '.')

// A name begins with a letter, so that a line without one doesn't lose its first term.
fn is_name(word: Str) -> Bool {
  word.get(0) is some(first) and first.is_letter() and word.skip(0, name_characters) == word.size
}

fn parse_offset(word: Str) -> Offset {
  number = word.to_int() else fail Problem.bad_offset
  Offset.of(number) else fail Problem.bad_offset
}

// If there's a comma then only commas separate terms, so that "1, 10 000" is refused, and not
// taken for three terms.
fn parse_terms(text: Str) -> Terms {
  listed = text.trim().trim_prefix(":").trim().trim_prefix(",").trim_suffix(",")
  if listed.is_blank() { fail Problem.no_terms }

  words = if text.has(',') { listed.split(',').list() } else { listed.words().list() }
  var parsed = Terms.empty()
  for position, word in words {
    if not parsed.push(word.trim()) { fail Problem.bad_term(position) }
  }

  parsed
}

fn add_line(edit batch: Batch, text: Str) {
  end = text.find_in(name_end) else text.size
  (name, given_offset) = text[..end].cut('@')
  if not is_name(name) { fail Problem.bad_name }
  if batch.has(name) { fail Problem.repeated_name(name) }
  offset = if given_offset is some(word) { parse_offset(word) } else { none }
  batch[name] = Version { offset, terms: parse_terms(text[end..]) }
}

const byte_order_mark = "\u{feff}"

// Passes on each line with its number. Blank lines, and those that begin with #, are skipped.
// Returns the number of the last one that was passed on, if it has no line ending.
fn each_line(file: Text?, input: [u8], handle: fn(Int, Str) fails Problem) -> Int? {
  var line_number = 0, last_handled: Int? = none
  for whole_line in (input.strip_prefix(byte_order_mark) else input).split('\n') {
    line_number += 1
    line = whole_line.trim()
    if line.is_empty() or line.starts_with("#") { continue }

    text = line.utf8() else fail BadInput { file, line_number, problem: :not_utf8 }
    handle(line_number, text) catch problem { fail BadInput { file, line_number, problem } }
    last_handled = line_number
  }

  if last_handled == line_number { line_number } else { none }
}

pub fn parse(input: [u8]) -> Submission {
  var batch = Batch(), origins = List<Origin>()
  unended_line = each_line(none, input, (line_number, text) => {
    add_line(edit batch, text)
    origins.push(Origin { file: none, line_number, unended_line: none })
  })

  if edit origins.last() is some(last) { last.unended_line = unended_line }
  Submission { batch, origins }
}

pub data BadFileName { file: Text }

pub fn BadFileName.message(self) -> Text {
  "{@file}: expected a file such as b000045.txt, or a sequence's name and then .txt"
}

// Returns the name of the sequence that a b-file is for.
pub fn name_for_bfile(file: Str) -> Text {
  (whole, after_folder) = file.cut_last('/')
  stem = (after_folder else whole).strip_suffix(".txt") else fail BadFileName { file }
  if not is_name(stem) { fail BadFileName { file } }

  digits = stem.strip_prefix("b") else ""
  is_numbered = not digits.is_empty() and digits.bytes.all(byte => byte.is_digit())
  if is_numbered { "A{digits}" } else { stem }
}

const blanks = ascii_set(" \t")

pub fn Submission.empty() -> Submission { Submission { batch: Batch(), origins: [] } }

pub fn Submission.add_bfile(edit self, file: Str, input: [u8]) {
  name = name_for_bfile(file)
  if @batch.has(name) {
    fail BadInput { file, line_number: none, problem: :repeated_file(name) }
  }

  var parsed = Terms.empty(), count = 0, first: (Int, Offset)? = none
  unended_line = each_line(file, input, (line_number, text) => {
    n_end = text.find_in(blanks) else fail Problem.not_n_and_term
    (n, term) = (text[..n_end], text[text.skip(n_end, blanks)..])
    if not parsed.push(term) { fail Problem.not_n_and_term }

    if first is some((_, offset)) {
      if n.to_int() != offset + count { fail Problem.wrong_n(offset + count) }
    } else {
      first = (line_number, parse_offset(n))
    }

    count += 1
  })

  (line_number, offset) = first else fail BadInput { file, line_number: none, problem: :no_terms }
  @batch[name] = Version { offset, terms: parsed }
  @origins.push(Origin { file, line_number, unended_line })
}

// Refuses a version that can't be placed among the stored terms, or that may have been cut short.
pub fn Submission.refuse_bad_revisions(self, sequences: Map<Text, Sequence>) {
  for at, origin in @origins {
    (name, submitted) = (@batch.key_at(at), @batch.value_at(at))
    if submitted.offset is none and origin.unended_line is none { continue }

    stored = sequences.get(name) else continue
    revision = stored.revision(submitted) else fail BadInput {
      file: origin.file,
      line_number: origin.line_number,
      problem: if stored.is_corrected_by(submitted) {
        :late_correction(name, stored.offset)
      } else {
        :no_common_term(name)
      },
    }

    // Input that's cut short looks finished, and its last term, 1 for 13, would pass for a
    // correction. So a line that has no ending may add a sequence, but may not change a stored one.
    is_change = revision.change.alters_terms() or revision.former_offset is not none
    if is_change and origin.unended_line is some(line_number) {
      fail BadInput { file: origin.file, line_number, problem: :maybe_cut(name) }
    }
  }
}

// A removed sequence is added like a new one, but a line that's cut short mustn't pass for a
// correction of it, and lift its dismissals. `removed` has just the sequences that have any.
pub fn Submission.refuse_cut_returns(self, removed: Map<Text, Sequence>) {
  for at, origin in @origins {
    line_number = origin.unended_line else continue
    (name, submitted) = (@batch.key_at(at), @batch.value_at(at))
    if removed.get(name) is some(was) and was.is_corrected_by(submitted) {
      fail BadInput { file: origin.file, line_number, problem: :maybe_cut(name) }
    }
  }
}
