// Reads a file of submitted sequences. Each line has a name and then the terms:
//
//     A000045 ,0,1,1,2,3,5,8,
//     A000040@1 ,2,3,5,7,
//     lucas: 2, 1, 3, 4, 7
import ./sequence { Offset, Sequence, Version }
import ./terms { Terms }

// The sequences of one run, by name, in the order that they were written.
pub type Batch = Map<Text, Version>

pub data Submission { batch: Batch, unended: UnendedLine? }

// The input stops on this sequence's line, with no line ending.
pub data UnendedLine { line_number: Int, name: Text }

pub type Problem =
  | not_utf8
  | bad_name
  | bad_offset
  | no_terms
  | bad_term(position: Int)
  | repeated_name(Text)
  | maybe_cut(name: Text)

pub data BadLine { line_number: Int, problem: Problem }

pub fn BadLine.message(self) -> Text {
  reason = match @problem {
    :not_utf8 => "it isn't UTF-8"
    :bad_name => "expected a name: a letter, and then letters, digits, '_', '-' or '.'"
    :bad_offset => "the offset isn't an integer of at most 15 digits"
    :no_terms => "the sequence has no terms"
    :bad_term(position) => "term {position}, counting from 0, isn't an integer"
    :repeated_name(name) => "{name} is on an earlier line too"
    :maybe_cut(name) => {
      "it would change {name}, but has no line ending, so it may have been cut short"
    }
  }

  "line {@line_number}: {reason}"
}

const name_end = ascii_set(" \t,:")
const name_characters = ascii_set_where(c => c.is_letter() or c.is_digit() or c is '_' | '-' | '.')

// A name begins with a letter, so that a line without one doesn't lose its first term.
fn is_name(word: Str) -> Bool {
  word.get(0) is some(first) and first.is_letter() and word.skip(0, name_characters) == word.size
}

fn parse_offset(word: Str) -> Offset {
  number = word.to_int() else fail Problem.bad_offset
  Offset.of(number) else fail Problem.bad_offset
}

// If there's a comma then only commas separate terms, so that "1, 10 000" is refused, and not
// taken for three terms.
fn parse_terms(text: Str) -> Terms {
  listed = text.trim().trim_prefix(":").trim().trim_prefix(",").trim_suffix(",")
  if listed.is_blank() { fail Problem.no_terms }

  words = if text.has(',') { listed.split(',').list() } else { listed.words().list() }
  var parsed = Terms.empty()
  for position, word in words {
    if not parsed.push(word.trim()) { fail Problem.bad_term(position) }
  }

  parsed
}

fn add_line(edit batch: Batch, line: [u8]) {
  text = line.utf8() else fail Problem.not_utf8
  end = text.find_in(name_end) else text.size
  (name, given_offset) = text[..end].cut('@')
  if not is_name(name) { fail Problem.bad_name }
  if batch.has(name) { fail Problem.repeated_name(name) }
  offset = if given_offset is some(word) { parse_offset(word) } else { none }
  batch[name] = Version { offset, terms: parse_terms(text[end..]) }
}

const byte_order_mark = "\u{feff}"

// Blank lines, and those that begin with #, are skipped.
pub fn parse(input: [u8]) -> Submission {
  var batch = Batch(), line_number = 0, last_sequence_line: Int? = none
  for whole_line in (input.strip_prefix(byte_order_mark) else input).split('\n') {
    line_number += 1
    line = whole_line.trim()
    if line.is_empty() or line.starts_with("#") { continue }
    add_line(edit batch, line) catch problem { fail BadLine { line_number, problem } }
    last_sequence_line = line_number
  }

  if last_sequence_line != line_number { return Submission { batch, unended: none } }
  unended = UnendedLine { line_number, name: batch.key_at(batch.size - 1) }
  Submission { batch, unended }
}

// Input that's cut short looks finished, and its last term, 1 for 13, would pass for a correction.
// So a line that has no ending may add a sequence, but may not change a stored one.
pub fn Submission.refuse_cut_change(self, sequences: Map<Text, Sequence>) {
  line = @unended else return
  stored = sequences.get(line.name) else return
  revision = stored.revision(@batch[line.name])
  if revision.change.replaces_terms() or revision.former_offset is not none {
    fail BadLine { line_number: line.line_number, problem: :maybe_cut(line.name) }
  }
}
