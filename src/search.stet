// Finds the pairs of sequences that are related, and chooses each pair's relationship.
import big { Integer }
import parallel
import ./fits { Fit, Side }
import ./relation { Relation, overlap }
import ./sequence { Sequence }
import ./sketch { Sketch }
import ./view { View }

pub data Proposal { target: Text, source: Text, relation: Relation }

// In each form, one view of the target is a multiple of one view of the source. The relation that's
// reported is about the target's own terms and the `reported` view. The lowest rank is simplest.
// A plain multiple may have its evidence in its differences alone, and is no less simple for that.
table Form          | target_view: View | source_view: View | reported: View | rank: Int {
  multiple          | :terms            | :terms            | :terms         | 0
  multiple_by_steps | :differences      | :differences      | :terms         | 0
  plus_constant     | :differences      | :differences      | :terms         | 1
  differences       | :terms            | :differences      | :differences   | 2
  totals            | :terms            | :totals           | :totals        | 2
  even_terms        | :terms            | :even_terms       | :even_terms    | 2
  odd_terms         | :terms            | :odd_terms        | :odd_terms     | 2
}

// A relationship that holds on `length` terms of the target, going by their fingerprints.
data Lead { target: Size, source: Size, form: Form, shift: Int, length: Size }

fn Lead.pair(self) -> (Size, Size) { (max(@target, @source), min(@target, @source)) }

// Orders the leads of each pair from best to worst: the simplest form, then one that explains the
// newer sequence by the older, then the longest overlap, then the smallest shift.
fn Lead.order(self) -> ((Size, Size), (Int, Bool, Int), (Int, Int, Int)) {
  (@pair(), (@form.rank, @target < @source, -@length), (@shift.abs(), Int(@form.reported), @shift))
}

fn leads_between(all: [Sketch], target: Side, source: Side, shift: Int) -> List<Lead> {
  // A form that reads the same both ways is always given for the newer sequence.
  if target.view == source.view and target.sequence < source.sequence { return [] }

  (ours, theirs) = (all[target.sequence], all[source.sequence])
  Form.all.filter_map(form => {
    if form.target_view != target.view or form.source_view != source.view { return none }
    span = overlap(ours.length(:terms), theirs.length(form.reported), shift)
    Lead { target: target.sequence, source: source.sequence, form, shift, length: span.length() }
  })
}

fn leads_of(all: [Sketch], fit: Fit) -> List<Lead> {
  leads_between(all, fit.probe, fit.opener, -fit.start)
    + leads_between(all, fit.opener, fit.probe, fit.start)
}

fn exact_quotient(n: Integer, divisor: Integer) -> Integer {
  (n.div_rem_truncated(divisor) else panic("a common divisor of nonzero values isn't 0")).quotient
}

// The two views that the lead compares, and then the two sequences' own terms.
fn Lead.sides(self) -> [Side; 4] {
  [
    Side { sequence: @target, view: @form.target_view },
    Side { sequence: @source, view: @form.source_view },
    Side { sequence: @target, view: :terms },
    Side { sequence: @source, view: :terms },
  ]
}

// Works out the lead's scale and constant, and returns its relation if that holds exactly.
// `values` has each of its sides.
fn Lead.solve(self, values: Map<Side, List<Integer>>) -> Relation? {
  [our_side, their_side, target_side, source_side] = @sides()
  (ours, theirs) = (values[our_side][..], values[their_side][..])
  (target, source) = (values[target_side][..], values[source_side][..])
  span = overlap(ours.size, theirs.size, @shift)
  n = span.start + try ours[span.start..span.end].find_where(value => not value.is_zero())
  (our, their) = (ours[n], theirs[n + @shift])
  if their.is_zero() { return none }

  common = Integer.from_sign_and_magnitude(their.negative, our.magnitude.gcd(their.magnitude))
  (multiplier, divisor) = (exact_quotient(our, common), exact_quotient(their, common))
  var constant = Integer.from_int(0)
  if @form.target_view is :differences {
    constant = divisor.mul(target[n]).sub(multiplier.mul(source[n + @shift]))
    if constant.is_zero() != (@form is :multiple_by_steps) { return none }
  }

  solved = Relation { view: @form.reported, shift: @shift, multiplier, constant, divisor }
  if solved.check(target, source).holds() { solved } else { none }
}

// Keeps the best lead of each pair that turns out to be a relationship. `sequence` is in every
// pair.
fn best_of_each_pair(
  sequences: Map<Text, Sequence>,
  sequence: Size,
  take leads: List<Lead>,
) -> List<(Lead, Relation)> {
  leads.sort_by(lead => lead.order())
  var best = List<(Lead, Relation)>(), values = Map<Side, List<Integer>>()
  for leads_of_pair in leads.chunks_by(lead => lead.pair()) {
    values.retain((side, _) => side.sequence == sequence)
    for lead in leads_of_pair {
      for side in lead.sides() {
        if values.has(side) { continue }
        values[side] = side.view.values(sequences.value_at(side.sequence).terms.integers())
      }

      solved = lead.solve(values) else continue
      best.push((lead, solved))
      break
    }
  }

  best
}

// Returns the simplest relationship of each related pair that includes a `named` sequence.
// `is_wanted` is given two names and the length of an overlap, and may rule that overlap out.
pub fn find(
  sequences: Map<Text, Sequence>,
  named: Set<Text>,
  is_wanted: pure fn(Str, Str, Size) -> Bool,
) -> List<Proposal> {
  if named.is_empty() { return [] }

  all = parallel.filled_by(sequences.size, at => Sketch.of(sequences.value_at(at).terms))
  is_named = List.filled_by(sequences.size, at => named.has(sequences.key_at(at)))
  var found = fits.judge_all(sequences, all, is_named, (sequence, some_fits) => {
    leads = some_fits.flat_map(fit => leads_of(all, fit)).filter(lead => {
      is_wanted(sequences.key_at(lead.target), sequences.key_at(lead.source), lead.length)
    })

    best_of_each_pair(sequences, sequence, leads)
  })

  // A pair may have been found from both of its sides.
  found.sort_by(((lead, _)) => lead.order())
  found.dedup_by(((lead, _)) => lead.pair())
  found.map(((lead, relation)) => Proposal {
    target: sequences.key_at(lead.target),
    source: sequences.key_at(lead.source),
    relation,
  })
}
