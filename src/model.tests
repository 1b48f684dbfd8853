// Runs random histories through the index, beside a slow model of README.md's and NOTES.md's rules.
// The model tries every form and shift on exact integers. It keeps its own matches and rulings, and
// calls none of the program's code.
import big { Integer }
import random
import ./helpers { generate, integers, is_varied, random_sparse, terms_of_integers }
import ./index { Index, Outcome, Refusal, overlook }
import ./pairs { Pair }
import ./relation { Disagreement, Relation, Span, Verdict }
import ./remembered { Match }
import ./report
import ./residue
import ./retesting { Retested }
import ./sequence { Change, Offset, Revision, Version }
import ./view { View }

const zero = Integer.from_int(0)

fn viewed(view: View, terms: [Integer]) -> List<Integer> {
  var values = List<Integer>()
  for n, term in terms {
    match view {
      :terms => values.push(term)
      :differences => if n > 0 { values.push(term.sub(terms[n - 1])) }
      :totals => values.push(term.add(values.last() else zero))
      :even_terms => if n % 2 == 0 { values.push(term) }
      :odd_terms => if n % 2 == 1 { values.push(term) }
    }
  }

  values
}

fn source_side(relation: Relation, terms: [Integer]) -> List<Integer> {
  viewed(relation.view, terms.last_items(max(terms.size - relation.skipped, 0)))
}

// Returns the first `n` for which both `ours[n]` and `theirs[n + shift]` exist, and their end.
fn bounds(ours: [Integer], theirs: [Integer], shift: Int) -> (Size, Size) {
  start = max(0, -shift)
  var end = start
  while end < ours.size and end + shift < theirs.size { end += 1 }
  (start, end)
}

fn is_geometric(values: [Integer]) -> Bool {
  every k in 2..values.size { values[k - 2].mul(values[k]) == values[k - 1].pow(2) }
}

fn is_informative(ours: [Integer], theirs: [Integer], shift: Int) -> Bool {
  (start, end) = bounds(ours, theirs, shift)
  start < end
    and (end - start >= 16 or 3 * (end - start) >= min(ours.size, theirs.size))
    and is_varied(ours[start..end])
    and (not is_geometric(ours[start..end])
      or (is_geometric(ours[start..]) and is_geometric(theirs[start + shift..])))
}

// If our side of the overlap is a multiple of theirs, returns that fraction in its lowest terms.
fn scale_between(ours: [Integer], theirs: [Integer], shift: Int) -> (Integer, Integer)? {
  (start, end) = bounds(ours, theirs, shift)
  unit = start + try ours[start..end].find_where(value => value != zero)
  (top, bottom) = (ours[unit], theirs[unit + shift])
  if any n in start..end { ours[n].mul(bottom) != theirs[n + shift].mul(top) } { return none }

  common = top.magnitude.gcd(bottom.magnitude).to_integer().mul_int(bottom.sign())
  ((try top.div_rem_floor(common)).quotient, (try bottom.div_rem_floor(common)).quotient)
}

// Returns each informative relationship that gives `target` from `source`, with its rank, which is
// lower for a simpler one.
fn relations(target: [Integer], source: [Integer]) -> List<(Int, Relation)> {
  var found = List<(Int, Relation)>()
  for view in View.all {
    theirs = viewed(view, source)
    for shift in -target.size..theirs.size {
      (multiplier, divisor) = scale_between(target, theirs, shift) else continue
      if not is_informative(target, theirs, shift) { continue }
      rank = if view is :terms { 0 } else { 2 }
      found.push((rank, Relation { view, shift, multiplier, constant: zero, divisor }))
    }
  }

  (our_steps, their_steps) = (viewed(:differences, target), viewed(:differences, source))
  for shift in -our_steps.size..their_steps.size {
    (multiplier, divisor) = scale_between(our_steps, their_steps, shift) else continue
    if not is_informative(our_steps, their_steps, shift) { continue }
    n = max(0, -shift)
    constant = divisor.mul(target[n]).sub(multiplier.mul(source[n + shift]))
    rank = if constant == zero { 0 } else { 1 }
    found.push((rank, Relation { view: :terms, shift, multiplier, constant, divisor }))
  }

  found
}

type Model {
  sequences: Map<Text, List<Integer>> = Map(),  // oldest first
  offsets: Map<Text, Offset> = Map(),
  matches: Map<Pair, Match> = Map(),
  dismissed: Set<Pair> = Set(),
  removed: Map<Text, (Offset, List<Integer>)> = Map(),  // with or without a dismissal
}

fn Model.is_hidden(self, pair: Pair) -> Bool { @removed.has(pair.0) or @removed.has(pair.1) }

fn Model.verdict(self, target: Str, source: Str, relation: Relation) -> Verdict {
  (ours, theirs) = (@sequences[target], source_side(relation, @sequences[source]))
  (start, end) = bounds(ours, theirs, relation.shift)
  for n in start..end {
    predicted = relation.multiplier.mul(theirs[n + relation.shift]).add(relation.constant)
    if relation.divisor.mul(ours[n]) != predicted {
      disagreement = Disagreement { position: n, actual: ours[n], predicted }
      return Verdict { agreed: Span { start, end: n }, disagreement }
    }
  }

  Verdict { agreed: Span { start, end }, disagreement: none }
}

fn Model.has_evidence(self, found: Match) -> Bool {
  (r, target, source) = (found.relation, @sequences[found.target], @sequences[found.source])
  if r.constant == zero and is_informative(target, source_side(r, source), r.shift) { return true }

  r.view is :terms
    and is_informative(viewed(:differences, target), viewed(:differences, source), r.shift)
}

// Returns the match that NOTES.md prefers, of those that hold on more than `to_beat` terms.
fn Model.best_match(self, newer: Str, older: Str, to_beat: Int) -> Match? {
  var options = List<((Int, Bool, Int, (Int, Int, Int)), Match)>()
  for (target, source) in [(newer, older), (older, newer)] {
    for (rank, relation) in relations(@sequences[target], @sequences[source]) {
      verdict = @verdict(target, source, relation)
      length = verdict.agreed.end - verdict.agreed.start
      if length <= to_beat { continue }
      tie_break = (relation.shift.abs(), Int(relation.view), relation.shift)
      preference = (rank, target == older, -length, tie_break)
      options.push((preference, Match { target, source, relation, verdict }))
    }
  }

  (try options.min_by(option => option.0)).1
}

// A submitted version.
data Sent { offset: Offset?, values: List<Integer> }

fn by_number(offset: Int, values: [Integer]) -> Map<Int, Integer> {
  Map.of_pairs(List.filled_by(values.size, at => (offset + at, copy values[at])))
}

// It has no offset, and its terms appear among the stored ones, in order and with nothing between.
fn Sent.is_among(self, stored: [Integer]) -> Bool {
  @offset is none
    and any start in 0..stored.size { stored[start..].first_items(@values.size) == @values }
}

// Returns none if the version is refused.
fn Model.store(edit self, name: Str, sent: Sent) -> Revision? {
  stored: List<Integer> = @sequences.get(name) else []
  (old_offset, submitted) = (@offsets.get(name) else 0, sent.values)
  offset = sent.offset else old_offset
  (ours, theirs) = (by_number(old_offset, stored), by_number(offset, submitted))
  var change = Change.corrected, start = 0
  (@sequences[name], @offsets[name]) = (submitted, offset)
  if stored.is_empty() { return Revision { change: :added } }

  if every k in 0..min(stored.size, submitted.size) { stored[k] == submitted[k] } {
    change = if offset == old_offset { :unchanged } else { :renumbered }
    if submitted.size > stored.size { change = :extended }
    if submitted.size < stored.size { (change, @sequences[name]) = (:shorter, stored) }
  } else if sent.is_among(stored) {
    (change, @sequences[name]) = (:shorter, stored)
  } else if not theirs.any((n, _) => ours.has(n)) {
    return none
  } else if theirs.all((n, value) => not ours.has(n) or ours[n] == value) {
    numbers = Set.of(ours.keys() + theirs.keys()).keys().sorted()
    @sequences[name] = numbers.map(n => ours.get(n) else theirs[n])
    @offsets[name] = Offset(numbers[0])
    (change, start) =
      (if numbers.size > stored.size { :extended } else { :shorter }, offset - old_offset)
  } else if offset - old_offset > 1 {
    return none
  }

  Revision {
    change,
    former_offset: if @offsets[name] == old_offset { none } else { old_offset },
    start,
  }
}

// What a formula says in the sequences' own numbering: what's added to n or 2n, and where any
// running total starts.
fn wording(relation: Relation, target_offset: Int, source_offset: Int) -> (Str, Int, Int) {
  (first, k) = (source_offset + relation.skipped, relation.shift - target_offset)
  match relation.view {
    :terms => ("n", first + k, 0)
    :differences => ("step at n", first + k, 0)
    :totals => ("total to n", first + k, first)
    :even_terms => ("2n", first + 2 * k, 0)
    :odd_terms => ("2n", first + 2 * k + 1, 0)
  }
}

// Tries every relation, for the one whose formula is the same after terms are added in front.
fn same_wording(was: Relation, to_target: Size, to_source: Size) -> Relation {
  for view in View.all {
    for shift in was.shift - to_target..=was.shift + to_source {
      for skipped in [was.skipped, was.skipped + to_source] {
        if skipped > 0 and view is not :totals { continue }  // No other formula has a first term.
        now = Relation { ..was, view, shift, skipped }
        if wording(now, -to_target, -to_source) == wording(was, 0, 0) { return now }
      }
    }
  }

  panic("some relation has the same formula")
}

fn added_in_front(outcome: Outcome, name: Str) -> Size {
  max(-(outcome.changes.get(name)?.start else 0), 0)
}

fn Model.retest(edit self, pair: Pair, is_corrected: Bool, edit outcome: Outcome) {
  was = @matches.get(pair) else return
  to_target = added_in_front(outcome, was.target)
  relation = same_wording(was.relation, to_target, added_in_front(outcome, was.source))
  now = Match { ..was, relation, verdict: @verdict(was.target, was.source, relation) }
  @matches[pair] = now
  edit retested = outcome.retested
  if now.verdict.disagreement is some(first) {
    known = was.verdict.disagreement.map(
      known => (known.position + to_target, known.actual, known.predicted)
    )
    if known != (first.position, first.actual, first.predicted) { retested.broken.push(now) }
  } else if is_corrected and not @has_evidence(now) {
    retested.withdrawn.push(now)
    @matches.swap_remove(pair)
  } else if was.verdict.disagreement is not none {
    retested.restored.push(now)
  }
}

fn Model.offer(edit self, pair: Pair, newer: Str, older: Str, edit outcome: Outcome) {
  if @dismissed.has(pair) { return }

  var to_beat = 0
  if @matches.get(pair) is some(known) {
    if known.verdict.disagreement is none { return }
    to_beat = known.verdict.agreed.end - known.verdict.agreed.start
  }

  found = @best_match(newer, older, to_beat) else return
  if @matches.get(pair) is some(known) { outcome.replaced.push(known) }
  @matches[pair] = found
  outcome.fresh.push(found)
}

// Returns true if this is a removed sequence, and differs from what it was both by position and by
// number.
fn Model.comes_back_corrected(self, name: Str, sent: Sent) -> Bool {
  (offset, values) = @removed.get(name) else return false
  if sent.is_among(values) { return false }

  (ours, theirs) = (by_number(offset, values), by_number(sent.offset else 0, sent.values))
  theirs.any((n, value) => ours.has(n) and ours[n] != value)
    and any k in 0..min(values.size, sent.values.size) { values[k] != sent.values[k] }
}

fn Model.submit(edit self, batch: Map<Text, Sent>) -> Outcome {
  var outcome = Outcome {
    changes: Map(),
    retested: Retested {},
    lifted: [],
    fresh: [],
    replaced: [],
  }

  var corrected = Set<Text>()
  for name, sent in batch {
    outcome.changes[name] = @store(name, sent) else panic("refused versions were left out")
    if outcome.changes[name].change is :corrected or @comes_back_corrected(name, sent) {
      corrected.add(name)
    }

    @removed.swap_remove(name)
  }

  for pair in @dismissed.keys() {
    if not corrected.has(pair.0) and not corrected.has(pair.1) { continue }
    @dismissed.swap_remove(pair)
    if not @is_hidden(pair) { outcome.lifted.push(pair) }
  }

  names = @sequences.keys()
  for age, newer in names {
    for older in names[..age] {
      changes = [newer, older].filter_map(name => outcome.changes.get(name)?.change)
      if changes.is_empty() { continue }

      pair: Pair = if newer < older { (newer, older) } else { (older, newer) }
      @retest(pair, changes.has(:corrected), edit outcome)
      @offer(pair, newer, older, edit outcome)
    }
  }

  outcome
}

fn Model.confirm(edit self, pair: Pair) -> Refusal? {
  if @is_hidden(pair) { return :no_match(pair) }
  if @dismissed.has(pair) { return :dismissed(pair) }
  edit known = @matches.get(pair) else return :no_match(pair)
  if known.verdict.disagreement is not none { return :broken(pair) }
  known.is_confirmed = true
  none
}

fn Model.dismiss(edit self, pair: Pair) -> Refusal? {
  if @is_hidden(pair) { return :no_match(pair) }
  if @matches.swap_remove(pair) is not none { @dismissed.add(pair) }
  if @dismissed.has(pair) { none } else { :no_match(pair) }
}

// Returns the pairs whose matches go too, or none if the removal is refused.
fn Model.remove(edit self, name: Str) -> List<Pair>? {
  values = try @sequences.get(name)
  @removed[name] = (@offsets[name], values)
  @sequences = @sequences.filter((other, _) => other != name)
  @offsets.swap_remove(name)

  var lost = List<Pair>()
  for other in @sequences.keys().sorted() {
    pair: Pair = if name < other { (name, other) } else { (other, name) }
    if @matches.swap_remove(pair) is not none { lost.push(pair) }
  }

  lost
}

// The rules leave the order within a section of the report open.
fn in_order(take outcome: Outcome) -> Outcome {
  outcome.fresh.sort_by(found => "{found.target} {found.source}")
  outcome.retested.broken.sort_by(found => "{found.target} {found.source}")
  outcome.retested.restored.sort_by(found => "{found.target} {found.source}")
  outcome.retested.withdrawn.sort_by(found => "{found.target} {found.source}")
  outcome.replaced.sort_by(found => "{found.target} {found.source}")
  outcome.lifted.sort()
  outcome
}

fn refusal_of(rule: fn() fails Refusal) -> Refusal? {
  rule() catch refusal { return refusal }
  none
}

fn expect_same_state(real: Index, model: Model) {
  expect real.sequences.keys() == model.sequences.keys()
  for name, values in model.sequences { expect real.sequences[name].terms.integers() == values }
  for name, offset in model.offsets { expect real.sequences[name].offset == offset }
  expect real.matches == model.matches
  expect real.dismissed == model.dismissed

  needed =
    model.removed.keys().filter(name => model.dismissed.any(((a, b)) => name == a or name == b))
  expect Set.of(real.removed.keys()) == Set.of(needed)
}

// Every match that's no longer remembered is in the printed report, by its formula or its pair.
fn expect_losses_told(before: Index, after: Index, outcome: Outcome) {
  printed = report.of_submission(outcome, after.sequences)
  for pair, was in before.matches {
    (to_target, to_source) =
      (added_in_front(outcome, was.target), added_in_front(outcome, was.source))
    relation = same_wording(was.relation, to_target, to_source)
    if after.matches.get(pair) is some(now)
        and now == (Match { ..was, relation, verdict: now.verdict }) {
      continue
    }

    (offset, source_offset) =
      (after.sequences[was.target].offset, after.sequences[was.source].offset)
    expect printed.contains(
      "  {report.formula(was.target, offset, was.source, source_offset, relation)}\n"
    ) or printed.contains("  {pair.0} and {pair.1}\n")
  }
}

fn original(edit rng: random.Rng) -> List<Integer> {
  integers(match rng.below(7) {
    0 => generate(60, _ => rng.below(2))
    1 => generate(20, n => 2.pow(n))
    2 => generate(24, n => n + 1)
    3 => generate(40, n => if n < 20 { 0 } else { rng.below(9) - 4 })
    4 => generate(40, n => (n * n) % 13)
    5 => generate(16, _ => rng.below(6))
    else => generate(24, _ => rng.below(41) - 20)
  })
}

// Some versions of this will have enough different distances, and some won't.
fn sparse_original(edit rng: random.Rng) -> List<Integer> {
  kinds = 1 + rng.below(2)
  integers(random_sparse(edit rng, kinds, gap_limit: 11, least_length: 70))
}

// The search works modulo this, so it's the scale, constant or typo that's likeliest to fool it.
const prime = Int(residue.prime)

fn disguise(edit rng: random.Rng, terms: [Integer]) -> List<Integer> {
  values = viewed(if rng.below(2) == 0 { :terms } else { View.all[rng.below(5)] }, terms)
  scale = [1, 1, -1, 2, 3, prime][rng.below(6)]
  constant = [0, 0, 0, 0, 0, 5, 5, prime][rng.below(8)]
  integers(generate(max(rng.below(5) - 2, 0), _ => rng.below(9)))
    + values[max(rng.below(6) - 2, 0)..].map(value => value.mul_int(scale).add_int(constant))
}

// Returns the start of a sequence, sometimes with a typo, which a later version will correct.
fn version(edit rng: random.Rng, whole: [Integer]) -> List<Integer> {
  var values = copy whole.first_items(whole.size / 3 + rng.below(whole.size))
  if rng.below(4) == 0 {
    at = rng.below(values.size)
    values[at] = values[at].add_int([1, 1, prime][rng.below(3)])
  }

  values
}

// Returns a stretch of a sequence with its numbers, which are `first` and on for the whole. Now and
// then they're left out, or the whole is renumbered.
fn stretch(edit rng: random.Rng, whole: [Integer], edit first: Int) -> Sent {
  if rng.below(6) == 0 { first = rng.below(7) - 3 }
  values = version(edit rng, whole)
  start = rng.below(min([1, 4, 4, values.size][rng.below(4)], values.size))
  offset: Offset? = if rng.below(8) == 0 { none } else { first + start }
  Sent { offset, values: copy values[start..] }
}

fn Sent.version(self) -> Version {
  Version { offset: @offset, terms: terms_of_integers(@values) }
}

// Returns true if the model refuses the version, and checks that the program agrees.
fn is_refused(real: Index, model: Model, name: Str, sent: Sent) -> Bool {
  stored = real.sequences.get(name) else return false
  var trial = copy model
  expected = trial.store(name, sent)
  if expected is some(revision) {
    expect stored.revision(sent.version()) == revision
  } else {
    expect stored.revision(sent.version()) fails _
  }

  expected is none
}

fn expect_removal_as_modeled(edit real: Index, edit model: Model, name: Str) {
  if model.remove(name) is some(lost) {
    expect real.remove(name) == lost
  } else {
    expect real.remove(name) fails :no_sequence(_)
  }

  expect_same_state(real, model)
}

// Runs a random history of four disguises of `source`.
fn expect_history_as_modeled(
  edit rng: random.Rng,
  source: [Integer],
  has_offsets: Bool = false,
  has_removals: Bool = false,
) {
  var real = Index.empty(), model = Model {}
  var wholes = Map<Text, List<Integer>>(), firsts = Map<Text, Int>()
  for name in ["d", "a", "c", "b"] { wholes[name] = disguise(edit rng, source) }

  for _ in 0..8 {
    var batch = Map<Text, Sent>()
    for name in wholes.keys() {
      if rng.below(2) == 0 { continue }
      if rng.below(10) == 0 { wholes[name] = disguise(edit rng, source) }
      sent = if has_offsets {
        stretch(edit rng, wholes[name], edit firsts.get_or_insert(name, 0))
      } else {
        Sent { offset: none, values: version(edit rng, wholes[name]) }
      }

      if not is_refused(real, model, name, sent) { batch[name] = sent }
    }

    before = real
    outcome = real.submit(Map.of(batch.keys(), name => (name, batch[name].version())))
    expect_losses_told(before, real, outcome)
    expect in_order(outcome) == in_order(model.submit(batch))
    expect_same_state(real, model)

    pairs = model.matches.keys() + model.dismissed.keys() + [("a", "b")]
    pair = pairs[rng.below(pairs.size)]
    if rng.below(3) == 0 {
      expect refusal_of(() => real.dismiss(pair)) == model.dismiss(pair)
    } else {
      expect refusal_of(() => real.confirm(pair)) == model.confirm(pair)
    }

    expect_same_state(real, model)

    while has_removals and rng.below(2) == 0 {
      expect_removal_as_modeled(edit real, edit model, wholes.key_at(rng.below(wholes.size)))
    }

    // An index from an older release may lack a match, until one of the pair is submitted again.
    if rng.below(3) == 0 {
      missed = pairs[rng.below(pairs.size)]
      overlook(edit real, missed)
      model.matches.swap_remove(missed)
    }
  }
}

test "the index reports and remembers what the model does, over any history" (seed: u64) {
  set_time_limit(120s)
  var rng = random.new(seed)
  source = original(edit rng)
  expect_history_as_modeled(edit rng, source)
}

test "the index does what the model does with sparse patterns too" (seed: u64) {
  set_time_limit(120s)
  var rng = random.new(seed)
  source = sparse_original(edit rng)
  expect_history_as_modeled(edit rng, source)
}

test "the index does what the model does with offsets, and terms at either end" (seed: u64) {
  set_time_limit(120s)
  var rng = random.new(seed)
  source = original(edit rng)
  expect_history_as_modeled(edit rng, source, has_offsets: true)
}

test "the index does what the model does when sequences are removed and sent again" (seed: u64) {
  set_time_limit(120s)
  var rng = random.new(seed)
  source = original(edit rng)
  has_offsets = rng.below(2) == 0
  expect_history_as_modeled(edit rng, source, has_offsets, has_removals: true)
}
