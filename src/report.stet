// Words relationships and the outcome of a run for the editors.
import big { Integer }
import ./index { Index, Outcome, Refusal }
import ./pairs { Pair, has_both }
import ./relation { Relation }
import ./remembered { Match }
import ./sequence { Change, Offset, Revision, Sequence }
import ./view { View }

// Returns what to append to an expression to add `n` to it.
fn added(n: Integer) -> Text {
  if n.is_zero() { "" } else { " {if n.negative { "-" } else { "+" }} {n.magnitude}" }
}

fn term(name: Str, variable: Str, plus: Int) -> Text {
  "{name}({variable}{added(Integer.from_int(plus))})"
}

// Writes the view's value at position `n + shift`, of terms that are numbered from `first`.
fn view_expression(view: View, name: Str, first: Int, shift: Int) -> Text {
  match view {
    :terms => term(name, "n", first + shift)
    :differences => "{term(name, "n", first + shift + 1)} - {term(name, "n", first + shift)}"
    :totals => "{name}({first}) + ... + {term(name, "n", first + shift)}"
    :even_terms => term(name, "2n", first + 2 * shift)
    :odd_terms => term(name, "2n", first + 2 * shift + 1)
  }
}

// A relation pairs positions from the first terms. Its formula uses each sequence's own numbering.
pub fn formula(
  target: Str,
  target_offset: Offset,
  source: Str,
  source_offset: Offset,
  relation: Relation,
) -> Text {
  first = source_offset + relation.skipped
  var text = view_expression(relation.view, source, first, relation.shift - target_offset)
  is_scaled = relation.multiplier.to_int() != 1
  is_divided = relation.divisor.to_int() != 1
  if relation.view is :differences | :totals and (is_scaled or is_divided) { text = "({text})" }

  if relation.multiplier.to_int() == -1 {
    text = "-{text}"
  } else if is_scaled {
    text = "{relation.multiplier} * {text}"
  }

  text += added(relation.constant)
  if is_divided and not relation.constant.is_zero() { text = "({text})" }
  if is_divided { text += " / {relation.divisor}" }
  "{target}(n) = {text}"
}

// Writes a quotient as an integer if it is one, and otherwise as a fraction.
fn quotient(numerator: Integer, divisor: Integer) -> Text {
  division = numerator.div_rem_truncated(divisor) else panic("a relation's divisor isn't 0")
  if division.remainder.is_zero() { "{division.quotient}" } else { "{numerator}/{divisor}" }
}

fn standing(found: Match, offset: Offset) -> Text {
  agreed = found.verdict.agreed
  if found.verdict.disagreement is some(first) {
    predicted = quotient(first.predicted, found.relation.divisor)
    "first disagrees at {found.target}({offset + first.position}) = {first.actual}, "
      + "where the formula gives {predicted}"
  } else {
    "holds on all {agreed.length()} overlapping terms, "
      + "n = {offset + agreed.start} to {offset + agreed.end - 1}"
  }
}

fn entry(found: Match, sequences: Map<Text, Sequence>) -> Text {
  (offset, source_offset) = (sequences[found.target].offset, sequences[found.source].offset)
  worded = formula(found.target, offset, found.source, source_offset, found.relation)
  ruling = if found.is_confirmed and not found.verdict.holds() { " (was confirmed)" } else { "" }
  "  {worded}\n    {standing(found, offset)}{ruling}\n"
}

fn names(pair: Pair) -> Text { "{pair.0} and {pair.1}" }

fn pair_entry(pair: Pair) -> Text { "  {names(pair)}\n" }

fn section(title: Str, entries: [Text]) -> Text {
  if entries.is_empty() { "" } else { "\n{title} ({entries.size}):\n{entries.join("")}" }
}

fn summary(changes: Map<Text, Revision>, sequences: Map<Text, Sequence>) -> Text {
  counts = Change.all.filter_map(kind => {
    count = changes.count((_, revision) => revision.change == kind)
    if count > 0 { "{count.with_commas()} {kind.name}" } else { none }
  })

  var text = "Read {changes.size.with_noun("sequence", "sequences")}"
  text += if counts.is_empty() { ".\n" } else { ": {counts.join(", ")}.\n" }
  for name, revision in changes {
    match revision.change {
      :corrected => text += "  {name} is corrected, so its new terms replace all the old ones.\n"
      :shorter => text += "  {name} has more terms in the index, which are kept.\n"
      :added | :extended | :unchanged | :renumbered => {}
    }

    if revision.former_offset is some(former) {
      text += "  {name} now begins at n = {sequences[name].offset}, not {former}.\n"
    }
  }

  text
}

pub fn of_submission(outcome: Outcome, sequences: Map<Text, Sequence>) -> Text {
  retested = outcome.retested
  news = section("Fresh candidates", outcome.fresh.map(found => entry(found, sequences)))
    + section("Broken matches", retested.broken.map(found => entry(found, sequences)))
    + section(
      "Replaced by a fresh candidate",
      outcome.replaced.map(found => entry(found, sequences)),
    )
    + section("Restored by a correction", retested.restored.map(found => entry(found, sequences)))
    + section(
      "Withdrawn, as a correction leaves too little evidence",
      retested.withdrawn.map(found => pair_entry(found.pair())),
    )
    + section("Dismissals lifted by a correction", outcome.lifted.map(pair => pair_entry(pair)))
  summary(outcome.changes, sequences)
    + if news.is_empty() { "\nNothing to report.\n" } else { news }
}

pub fn of_index(known: Index) -> Text {
  var candidates = List<Text>(), confirmed = List<Text>(), broken = List<Text>()
  for _, found in known.matches {
    if not found.verdict.holds() {
      broken.push(entry(found, known.sequences))
    } else if found.is_confirmed {
      confirmed.push(entry(found, known.sequences))
    } else {
      candidates.push(entry(found, known.sequences))
    }
  }

  dismissed = known.dismissed.keys().filter(pair => has_both(known.sequences, pair))
  "The index has {known.sequences.size.with_noun("sequence", "sequences")}.\n"
    + section("Candidates awaiting a ruling", candidates)
    + section("Confirmed matches", confirmed)
    + section("Broken matches", broken)
    + section("Dismissed pairs", dismissed.map(pair => pair_entry(pair)))
}

pub fn of_ruling(verb: Str, pair: Pair) -> Text { "{verb} {names(pair)}.\n" }

pub fn of_removal(name: Str, lost: [Pair]) -> Text {
  "Removed {name}.\n" + section("Matches removed with it", lost.map(pair => pair_entry(pair)))
}

pub fn of_refusal(refusal: Refusal) -> Text {
  match refusal {
    :no_match(pair) => "there's no remembered match between {names(pair)}"
    :dismissed(pair) => "{names(pair)} were dismissed, and stay so unless one is corrected"
    :broken(pair) => "the match between {names(pair)} is broken, so it can't be confirmed"
    :no_sequence(name) => "the index has no sequence named {name}"
  }
}
