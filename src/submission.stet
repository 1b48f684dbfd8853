// Reads a file of submitted sequences. Each line has a name and then the terms:
//
//     A000045 ,0,1,1,2,3,5,8,
//     A000040@1 ,2,3,5,7,
//     lucas: 2, 1, 3, 4, 7
import ./sequence { Offset, Sequence, Version }
import ./terms { Terms }

// The sequences of one run, by name, in the order that they were written.
pub type Batch = Map<Text, Version>

// `origins` has an entry for each sequence of the batch, in the same order.
pub data Submission { batch: Batch, origins: List<Origin> }

// Where a sequence was written.
pub data Origin {
  line_number: Int,
  unended_line: Int?,  // if the input stops among its terms, with no line ending
}

pub type Problem =
  | not_utf8
  | bad_name
  | bad_offset
  | no_terms
  | bad_term(position: Int)
  | repeated_name(Text)
  | maybe_cut(name: Text)
  | no_common_term(name: Text)

pub data BadLine { line_number: Int, problem: Problem }

pub fn BadLine.message(self) -> Text {
  reason = match @problem {
    :not_utf8 => "it isn't UTF-8"
    :bad_name => "expected a name: a letter, and then letters, digits, '_', '-' or '.'"
    :bad_offset => "the offset isn't an integer of at most 15 digits"
    :no_terms => "the sequence has no terms"
    :bad_term(position) => "term {position}, counting from 0, isn't an integer"
    :repeated_name(name) => "{name} is on an earlier line too"
    :maybe_cut(name) => {
      "it would change {name}, but has no line ending, so it may have been cut short"
    }
    :no_common_term(name) => {
      "this version of {name} has no n in common with the stored one, and begins with other terms"
    }
  }

  "line {@line_number}: {reason}"
}

const name_end = ascii_set(" \t,:")
const name_characters = ascii_set_where(c => c.is_letter() or c.is_digit() or c is '_' | '-' | '.')

// A name begins with a letter, so that a line without one doesn't lose its first term.
fn is_name(word: Str) -> Bool {
  word.get(0) is some(first) and first.is_letter() and word.skip(0, name_characters) == word.size
}

fn parse_offset(word: Str) -> Offset {
  number = word.to_int() else fail Problem.bad_offset
  Offset.of(number) else fail Problem.bad_offset
}

// If there's a comma then only commas separate terms, so that "1, 10 000" is refused, and not
// taken for three terms.
fn parse_terms(text: Str) -> Terms {
  listed = text.trim().trim_prefix(":").trim().trim_prefix(",").trim_suffix(",")
  if listed.is_blank() { fail Problem.no_terms }

  words = if text.has(',') { listed.split(',').list() } else { listed.words().list() }
  var parsed = Terms.empty()
  for position, word in words {
    if not parsed.push(word.trim()) { fail Problem.bad_term(position) }
  }

  parsed
}

fn add_line(edit batch: Batch, line: [u8]) {
  text = line.utf8() else fail Problem.not_utf8
  end = text.find_in(name_end) else text.size
  (name, given_offset) = text[..end].cut('@')
  if not is_name(name) { fail Problem.bad_name }
  if batch.has(name) { fail Problem.repeated_name(name) }
  offset = if given_offset is some(word) { parse_offset(word) } else { none }
  batch[name] = Version { offset, terms: parse_terms(text[end..]) }
}

const byte_order_mark = "\u{feff}"

// Blank lines, and those that begin with #, are skipped.
pub fn parse(input: [u8]) -> Submission {
  var batch = Batch(), line_number = 0, origins = List<Origin>()
  for whole_line in (input.strip_prefix(byte_order_mark) else input).split('\n') {
    line_number += 1
    line = whole_line.trim()
    if line.is_empty() or line.starts_with("#") { continue }
    add_line(edit batch, line) catch problem { fail BadLine { line_number, problem } }
    origins.push(Origin { line_number, unended_line: none })
  }

  if edit origins.last() is some(last) and last.line_number == line_number {
    last.unended_line = line_number
  }

  Submission { batch, origins }
}

// Refuses a version that can't be placed among the stored terms, or that may have been cut short.
pub fn Submission.refuse_bad_revisions(self, sequences: Map<Text, Sequence>) {
  for at, origin in @origins {
    (name, submitted) = (@batch.key_at(at), @batch.value_at(at))
    if submitted.offset is none and origin.unended_line is none { continue }

    stored = sequences.get(name) else continue
    revision = stored.revision(submitted)
      else fail BadLine { line_number: origin.line_number, problem: :no_common_term(name) }

    // Input that's cut short looks finished, and its last term, 1 for 13, would pass for a
    // correction. So a line that has no ending may add a sequence, but may not change a stored one.
    is_change = revision.change.alters_terms() or revision.former_offset is not none
    if is_change and origin.unended_line is some(line_number) {
      fail BadLine { line_number, problem: :maybe_cut(name) }
    }
  }
}
