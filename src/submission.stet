// Reads submitted sequences. Each line of an ordinary file has a name and then the terms:
//
//     A000045 ,0,1,1,2,3,5,8,
//     A000040@1 ,2,3,5,7,
//     lucas: 2, 1, 3, 4, 7
//
// A b-file is for one sequence, and each of its lines has an n and a term.
import ./batches { Batch }
import ./sequence { Misfit, Offset, Sequence, Version }
import ./terms { Terms }

pub type Submission {
  pub readonly batch: Batch,
  doubtful: Map<Text, Origin>,  // the versions that the index might refuse, by name
}

// Where a sequence was written.
data Origin {
  file: Text?,  // if it's a b-file
  line_number: Int,
  unended_line: Int?,  // if the input stops among its terms, with no line ending
}

pub fn Submission.empty() -> Submission { Submission { batch: Batch(), doubtful: Map() } }

fn Submission.add(edit self, name: Str, take version: Version, take origin: Origin) {
  // A version with no offset can always be placed, and one with a line ending wasn't cut short.
  if version.offset is not none or origin.unended_line is not none { @doubtful[name] = origin }
  @batch[name] = version
}

pub type Problem =
  | not_utf8
  | bad_name
  | bad_offset
  | no_terms
  | bad_term(position: Int)
  | repeated_name(Text)
  | maybe_cut(name: Text)
  | misfit(name: Text, Misfit)
  | not_n_and_term
  | wrong_n(expected: Int)
  | repeated_file(name: Text)

// The line is none if the fault lies with a b-file as a whole.
pub data BadInput { file: Text?, line_number: Int?, problem: Problem }

pub fn BadInput.message(self) -> Text {
  reason = match @problem {
    :not_utf8 => "it isn't UTF-8"
    :bad_name => "expected a name: a letter, and then letters, digits, '_', '-' or '.'"
    :bad_offset => "the offset isn't an integer of at most 15 digits"
    :no_terms => "the sequence has no terms"
    :bad_term(position) => "term {position}, counting from 0, isn't an integer"
    :repeated_name(name) => "{name} is on an earlier line too"
    :maybe_cut(name) => {
      "it would change {name}, but has no line ending, so it may have been cut short"
    }
    :misfit(name, :no_common_term) => {
      "this version of {name} shares no n with the stored one, and begins differently"
    }
    :misfit(name, :late_correction(stored_offset)) => {
      "this version of {name} disagrees with the stored one, and begins later. To correct it, "
        + "send the whole sequence at its stored offset, {stored_offset}, and renumber it afterwards"
    }
    :not_n_and_term => "expected two integers, n and a term"
    :wrong_n(expected) => "expected n = {expected}"
    :repeated_file(name) => "an earlier file is for {name} too"
  }

  file = if @file is some(path) { "{path}: " } else { "" }
  line = if @line_number is some(number) { "line {number}: " } else { "" }
  file + line + reason
}

const name_end = ascii_set(" \t,:")
const name_characters = ascii_set_where(c => c.is_letter() or c.is_digit() or c is '_' | '-' | '.')

// A name begins with a letter, so that a line without one doesn't lose its first term.
fn is_name(word: Str) -> Bool {
  word.get(0) is some(first) and first.is_letter() and word.skip(0, name_characters) == word.size
}

fn parse_offset(word: Str) -> Offset {
  number = word.to_int() else fail Problem.bad_offset
  Offset.of(number) else fail Problem.bad_offset
}

// If there's a comma then only commas separate terms, so that "1, 10 000" is refused, and not
// taken for three terms.
fn parse_terms(text: Str) -> Terms {
  listed = text.trim().trim_prefix(":").trim().trim_prefix(",").trim_suffix(",")
  if listed.is_blank() { fail Problem.no_terms }

  words = if text.has(',') { listed.split(',').list() } else { listed.words().list() }
  var parsed = Terms.empty()
  for position, word in words {
    if not parsed.push(word.trim()) { fail Problem.bad_term(position) }
  }

  parsed
}

// `is_ended` is false if the input stops in this line.
data Line { number: Int, text: Str, is_ended: Bool }

fn Line.unended_number(self) -> Int? {
  if @is_ended { none } else { @number }
}

fn Submission.add_line(edit self, line: Line) {
  text = line.text
  end = text.find_in(name_end) else text.size
  (name, given_offset) = text[..end].cut('@')
  if not is_name(name) { fail Problem.bad_name }
  if @batch.has(name) { fail Problem.repeated_name(name) }
  offset = if given_offset is some(word) { parse_offset(word) } else { none }
  version = Version { offset, terms: parse_terms(text[end..]) }
  @add(name, version, Origin {
    file: none,
    line_number: line.number,
    unended_line: line.unended_number(),
  })
}

const byte_order_mark = "\u{feff}"

// Passes on each line, apart from blank ones and those that begin with #.
fn each_line(file: Text?, input: [u8], handle: fn(Line) fails Problem) {
  body = input.strip_prefix(byte_order_mark) else input
  var line_number = 0, next_start = 0
  for whole_line in body.split('\n') {
    line_number += 1
    next_start += whole_line.size + 1
    trimmed = whole_line.trim()
    if trimmed.is_empty() or trimmed.starts_with("#") { continue }

    text = trimmed.utf8() else fail BadInput { file, line_number, problem: :not_utf8 }
    line = Line { number: line_number, text, is_ended: next_start <= body.size }
    handle(line) catch problem { fail BadInput { file, line_number, problem } }
  }
}

pub fn parse(input: [u8]) -> Submission {
  var submitted = Submission.empty()
  each_line(none, input, line => submitted.add_line(line))
  submitted
}

pub data BadFileName { file: Text }

pub fn BadFileName.message(self) -> Text {
  "{@file}: expected a file such as b000045.txt, or a sequence's name and then .txt"
}

// Returns the name of the sequence that a b-file is for.
pub fn name_for_bfile(file: Str) -> Text {
  (whole, after_folder) = file.cut_last('/')
  stem = (after_folder else whole).strip_suffix(".txt") else fail BadFileName { file }
  if not is_name(stem) { fail BadFileName { file } }

  digits = stem.strip_prefix("b") else ""
  is_numbered = not digits.is_empty() and digits.bytes.all(byte => byte.is_digit())
  if is_numbered { "A{digits}" } else { stem }
}

const blanks = ascii_set(" \t")

pub fn Submission.add_bfile(edit self, file: Str, input: [u8]) {
  name = name_for_bfile(file)
  if @batch.has(name) {
    fail BadInput { file, line_number: none, problem: :repeated_file(name) }
  }

  var parsed = Terms.empty(), count = 0, first: (Int, Offset)? = none, unended_line: Int? = none
  each_line(file, input, line => {
    text = line.text
    n_end = text.find_in(blanks) else fail Problem.not_n_and_term
    (n, term) = (text[..n_end], text[text.skip(n_end, blanks)..])
    if not parsed.push(term) { fail Problem.not_n_and_term }

    if first is some((_, offset)) {
      if n.to_int() != offset + count { fail Problem.wrong_n(offset + count) }
    } else {
      first = (line.number, parse_offset(n))
    }

    count += 1
    unended_line = line.unended_number()
  })

  (line_number, offset) = first else fail BadInput { file, line_number: none, problem: :no_terms }
  @add(name, Version { offset, terms: parsed }, Origin { file, line_number, unended_line })
}

// Input that's cut short looks finished, and its last term, 1 for 13, would pass for a correction.
// So a line that has no ending may add a sequence, but may not change what the index has of one.
fn Origin.require_line_ending(self, name: Str) {
  if @unended_line is some(line_number) {
    fail BadInput { file: @file, line_number, problem: :maybe_cut(name) }
  }
}

// Refuses a version that can't be placed among the stored terms, or that may have been cut short.
// `removed` has just the removed sequences that have a dismissal for a correction to lift.
pub fn Submission.refuse_bad_versions(
  self,
  sequences: Map<Text, Sequence>,
  removed: Map<Text, Sequence>,
) {
  for name, origin in @doubtful {
    stored = sequences.get(name) else continue
    revision = stored.revision(@batch[name]) catch misfit {
      fail BadInput {
        file: origin.file,
        line_number: origin.line_number,
        problem: :misfit(name, misfit),
      }
    }

    if revision.alters_sequence() { origin.require_line_ending(name) }
  }

  for name, origin in @doubtful {
    if removed.get(name) is some(was) and was.comes_back_corrected(@batch[name]) {
      origin.require_line_ending(name)
    }
  }
}
