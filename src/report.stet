// Words relationships and the outcome of a run for the editors.
import big { Integer }
import ./index { Index, Match, Outcome, Pair, Refusal }
import ./relation { Relation }
import ./terms { Change }
import ./view { View }

// Returns what to append to an expression to add `n` to it.
fn added(n: Integer) -> Text {
  if n.is_zero() { "" } else { " {if n.negative { "-" } else { "+" }} {n.magnitude}" }
}

fn term(name: Str, variable: Str, offset: Int) -> Text {
  "{name}({variable}{added(Integer.from_int(offset))})"
}

fn view_expression(view: View, name: Str, shift: Int) -> Text {
  match view {
    :terms => term(name, "n", shift)
    :differences => "{term(name, "n", shift + 1)} - {term(name, "n", shift)}"
    :totals => "{name}(0) + ... + {term(name, "n", shift)}"
    :even_terms => term(name, "2n", 2 * shift)
    :odd_terms => term(name, "2n", 2 * shift + 1)
  }
}

pub fn formula(target: Str, source: Str, relation: Relation) -> Text {
  var text = view_expression(relation.view, source, relation.shift)
  is_scaled = relation.multiplier.to_int() != 1
  is_divided = relation.divisor.to_int() != 1
  if relation.view is :differences | :totals and (is_scaled or is_divided) { text = "({text})" }

  if relation.multiplier.to_int() == -1 {
    text = "-{text}"
  } else if is_scaled {
    text = "{relation.multiplier} * {text}"
  }

  text += added(relation.constant)
  if is_divided and not relation.constant.is_zero() { text = "({text})" }
  if is_divided { text += " / {relation.divisor}" }
  "{target}(n) = {text}"
}

// Writes a quotient as an integer if it is one, and otherwise as a fraction.
fn quotient(numerator: Integer, divisor: Integer) -> Text {
  division = numerator.div_rem_truncated(divisor) else panic("a relation's divisor isn't 0")
  if division.remainder.is_zero() { "{division.quotient}" } else { "{numerator}/{divisor}" }
}

fn standing(found: Match) -> Text {
  agreed = found.verdict.agreed
  if found.verdict.disagreement is some(first) {
    predicted = quotient(first.predicted, found.relation.divisor)
    "first disagrees at {found.target}({first.position}) = {first.actual}, "
      + "where the formula gives {predicted}"
  } else {
    "holds on all {agreed.length()} overlapping terms, n = {agreed.start} to {agreed.end - 1}"
  }
}

fn entry(found: Match) -> Text {
  ruling = if found.is_confirmed and not found.verdict.holds() { " (was confirmed)" } else { "" }
  "  {formula(found.target, found.source, found.relation)}\n    {standing(found)}{ruling}\n"
}

fn names(pair: Pair) -> Text { "{pair.0} and {pair.1}" }

fn pair_entry(pair: Pair) -> Text { "  {names(pair)}\n" }

fn section(title: Str, entries: [Text]) -> Text {
  if entries.is_empty() { "" } else { "\n{title} ({entries.size}):\n{entries.join("")}" }
}

fn summary(changes: Map<Text, Change>) -> Text {
  counts = Change.all.filter_map(kind => {
    count = changes.count((_, change) => change == kind)
    if count > 0 { "{count.with_commas()} {kind.name}" } else { none }
  })

  var text = "Read {changes.size.with_noun("sequence", "sequences")}"
  text += if counts.is_empty() { ".\n" } else { ": {counts.join(", ")}.\n" }
  for name, change in changes {
    match change {
      :corrected => text += "  {name} is corrected, so its new terms replace all the old ones.\n"
      :shorter => text += "  {name} has more terms in the index, which are kept.\n"
      :added | :extended | :unchanged => {}
    }
  }

  text
}

pub fn of_submission(outcome: Outcome) -> Text {
  retested = outcome.retested
  news = section("Fresh candidates", outcome.fresh.map(found => entry(found)))
    + section("Broken matches", retested.broken.map(found => entry(found)))
    + section("Replaced by a fresh candidate", outcome.replaced.map(found => entry(found)))
    + section("Restored by a correction", retested.restored.map(found => entry(found)))
    + section(
      "Withdrawn, as a correction leaves too little evidence",
      retested.withdrawn.map(found => pair_entry(found.pair())),
    )
    + section("Dismissals lifted by a correction", outcome.lifted.map(pair => pair_entry(pair)))
  summary(outcome.changes) + if news.is_empty() { "\nNothing to report.\n" } else { news }
}

pub fn of_index(known: Index) -> Text {
  var candidates = List<Text>(), confirmed = List<Text>(), broken = List<Text>()
  for _, found in known.matches {
    if not found.verdict.holds() {
      broken.push(entry(found))
    } else if found.is_confirmed {
      confirmed.push(entry(found))
    } else {
      candidates.push(entry(found))
    }
  }

  "The index has {known.sequences.size.with_noun("sequence", "sequences")}.\n"
    + section("Candidates awaiting a ruling", candidates)
    + section("Confirmed matches", confirmed)
    + section("Broken matches", broken)
    + section("Dismissed pairs", known.dismissed.map(pair => pair_entry(pair)))
}

pub fn of_ruling(verb: Str, pair: Pair) -> Text { "{verb} {names(pair)}.\n" }

pub fn of_refusal(refusal: Refusal) -> Text {
  match refusal {
    :no_match(pair) => "there's no remembered match between {names(pair)}"
    :dismissed(pair) => "{names(pair)} were dismissed, and stay so unless one is corrected"
    :broken(pair) => "the match between {names(pair)} is broken, so it can't be confirmed"
  }
}
