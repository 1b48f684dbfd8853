// Finds the pairs of sequences that are related, and chooses each pair's relationship.
import big { Integer }
import parallel
import ./cache { Cache }
import ./catalog { Catalog }
import ./exact { ExactTerms }
import ./fits { Fit, Side }
import ./relation { Relation, overlap }
import ./residue { times }
import ./sequence { Sequence }
import ./view { View }

pub data Proposal { target: Text, source: Text, relation: Relation }

// In each form, one view of the target is a multiple of one view of the source. The relation that's
// reported is about the target's own terms and the `reported` view. The lowest rank is simplest.
// A plain multiple may have its evidence in its differences alone, and is no less simple for that.
table Form          | target_view: View | source_view: View | reported: View | rank: Int {
  multiple          | :terms            | :terms            | :terms         | 0
  multiple_by_steps | :differences      | :differences      | :terms         | 0
  plus_constant     | :differences      | :differences      | :terms         | 1
  differences       | :terms            | :differences      | :differences   | 2
  totals            | :terms            | :totals           | :totals        | 2
  even_terms        | :terms            | :even_terms       | :even_terms    | 2
  odd_terms         | :terms            | :odd_terms        | :odd_terms     | 2
}

// A relationship that holds on `length` terms of the target, going by their fingerprints.
data Lead { target: Size, source: Size, form: Form, shift: Int, length: Size }

// A pair of sequences, by their positions in the catalog.
type Positions = (Size, Size)

fn newer_first(one: Size, other: Size) -> Positions { (max(one, other), min(one, other)) }

fn Lead.pair(self) -> Positions { newer_first(@target, @source) }

fn Lead.names(self, catalog: Catalog) -> (Str, Str) {
  (catalog.name(@target), catalog.name(@source))
}

// Orders the leads of each pair from best to worst: the simplest form, then one that explains the
// newer sequence by the older, then the longest overlap, then the smallest shift.
fn Lead.order(self) -> (Positions, (Int, Bool, Int), (Int, Int, Int)) {
  (@pair(), (@form.rank, @target < @source, -@length), (@shift.abs(), Int(@form.reported), @shift))
}

fn each_lead_between(catalog: Catalog, target: Side, source: Side, shift: Int, handle: fn(Lead)) {
  // A form that reads the same both ways is always given for the newer sequence.
  if target.view == source.view and target.sequence < source.sequence { return }

  (ours, theirs) = (catalog.sketches[target.sequence], catalog.sketches[source.sequence])
  for form in Form.all {
    if form.target_view != target.view or form.source_view != source.view { continue }
    length = overlap(ours.length(:terms), theirs.length(form.reported), shift).length()
    handle(Lead { target: target.sequence, source: source.sequence, form, shift, length })
  }
}

fn each_lead(catalog: Catalog, fit: Fit, handle: fn(Lead)) {
  each_lead_between(catalog, fit.probe, fit.opener, -fit.start, handle)
  each_lead_between(catalog, fit.opener, fit.probe, fit.start, handle)
}

// Returns the first position of the overlap where the target's view isn't 0.
fn Lead.anchor(self, catalog: Catalog) -> Size? {
  (ours, theirs) = (catalog.sketches[@target], catalog.sketches[@source])
  span = overlap(ours.length(@form.target_view), theirs.length(@form.source_view), @shift)
  for n in span.start..span.end {
    if ours.stand_in(@form.target_view, n) != 0 { return n }
  }

  none
}

// Differences fit whatever constant is added. Returns true if the lead has none, and the stand-ins
// show that it needs one.
fn Lead.lacks_constant(self, catalog: Catalog) -> Bool {
  if @form is not :multiple_by_steps { return false }

  n = @anchor(catalog) else return false
  (ours, theirs) = (catalog.sketches[@target], catalog.sketches[@source])
  times(ours.stand_in(:terms, n), theirs.stand_in(:differences, n + @shift))
    != times(ours.stand_in(:differences, n), theirs.stand_in(:terms, n + @shift))
}

fn exact_quotient(n: Integer, divisor: Integer) -> Integer {
  (n.div_rem_truncated(divisor) else panic("a common divisor of nonzero values isn't 0")).quotient
}

// Works out the lead's scale and constant, and returns its relation if that holds exactly.
fn Lead.solve(self, catalog: Catalog, target: ExactTerms, source: ExactTerms) -> Relation? {
  n = try @anchor(catalog)
  our = target.view_value(@form.target_view, n)
  their = source.view_value(@form.source_view, n + @shift)
  if their.is_zero() { return none }

  common = Integer.from_sign_and_magnitude(their.negative, our.magnitude.gcd(their.magnitude))
  (multiplier, divisor) = (exact_quotient(our, common), exact_quotient(their, common))
  var constant = Integer.from_int(0)
  if @form.target_view is :differences {
    constant = divisor.mul(target.terms[n]).sub(multiplier.mul(source.terms[n + @shift]))
    if constant.is_zero() != (@form is :multiple_by_steps) { return none }
  }

  solved = Relation { view: @form.reported, shift: @shift, multiplier, constant, divisor }
  if solved.check(target.terms, source).holds() { solved } else { none }
}

// Returns the relationship that the lead stands for, if it holds exactly.
fn Lead.proposal(self, catalog: Catalog, cache: Cache) -> Proposal? {
  (target, source) = @names(catalog)
  relation = try @solve(catalog, cache.get(target).value, cache.get(source).value)
  Proposal { target, source, relation }
}

// What's known of a pair from the leads so far.
data Standing {
  best: Lead? = none,
  unwanted_length: Size = 0,  // No overlap this long, or shorter, is wanted.
}

// Returns the `length` that every lead of this fit has. Where differences fit differences, the lead
// is about the terms themselves, and there's one more of those.
fn lead_length(fit: Fit) -> Size {
  fit.length + Int(fit.probe.view is :differences and fit.opener.view is :differences)
}

// Returns true if none of the fit's leads could be the best, which is quicker than trying them.
fn Standing.outranks(self, fit: Fit) -> Bool {
  // A lead's shift is the fit's start, or its negative, depending on which side is the target.
  (length, shift_size) = (lead_length(fit), fit.start)
  if length <= @unwanted_length { return true }

  // A plain multiple is the simplest form, and is always given for the newer sequence. So the first
  // things in `Lead.order` that could put another lead before it are the length and the shift.
  @best is some(best)
    and best.form.rank == 0
    and (-best.length, best.shift.abs()) < (-length, shift_size)
}

type Standings = Map<Positions, Standing>

// Returns each pair's best lead, in order. Two sequences that resemble themselves have thousands.
fn best_leads(catalog: Catalog, is_wanted: pure fn(Str, Str, Size) -> Bool) -> List<Lead> {
  groups = fits.fold_all(catalog, Standings(), (edit standings, fit) => {
    pair = newer_first(fit.probe.sequence, fit.opener.sequence)
    edit standing = standings.get_or_insert(pair, Standing {})
    if standing.outranks(fit) { return }

    each_lead(catalog, fit, lead => {
      if lead.length <= standing.unwanted_length { return }
      if standing.best is some(best) and best.order() <= lead.order() { return }
      if lead.lacks_constant(catalog) { return }

      (target, source) = lead.names(catalog)
      if is_wanted(target, source, lead.length) {
        standing.best = lead
      } else {
        standing.unwanted_length = lead.length
      }
    })
  })

  // A pair may have been found from both of its sides.
  var leads = groups.flat_map(standings => standings.filter_map((_, standing) => standing.best))
  leads.sort_by(lead => lead.order())
  leads.dedup_by(lead => lead.pair())
  leads
}

// Returns every lead between two sequences, from best to worst. It searches a catalog of just
// those two.
fn all_leads(catalog: Catalog, pair: Positions) -> List<Lead> {
  (newer, older) = pair
  positions = [older, newer]
  both: Map<Text, Sequence> =
    Map.of(positions, at => (catalog.name(at), catalog.sequences.value_at(at)))
  just_both = Catalog.of(both, _ => true)
  groups = fits.fold_all(just_both, List<Lead>(), (edit leads, fit) => {
    each_lead(just_both, fit, lead => {
      leads.push(Lead { ..lead, target: positions[lead.target], source: positions[lead.source] })
    })
  })

  groups.join([]).sorted_by(lead => lead.order())
}

fn cache_for(leads: [Lead], catalog: Catalog) -> Cache {
  Cache.for_pairs(catalog.sequences, leads.map(lead => lead.names(catalog)))
}

// A pair's best lead may only hold modulo the search's prime. Then each of the others is tried.
fn next_best(
  failed: Lead,
  catalog: Catalog,
  is_wanted: pure fn(Str, Str, Size) -> Bool,
) -> Proposal? {
  leads = all_leads(catalog, failed.pair()).filter(lead => {
    (target, source) = lead.names(catalog)
    is_wanted(target, source, lead.length)
  })

  cache = cache_for(leads, catalog)
  for lead in leads {
    if lead.proposal(catalog, cache) is some(found) { return found }
  }

  none
}

// Returns the simplest relationship of each related pair that includes a sequence that `is_named`.
// `is_wanted` is given two names and the length of an overlap, and may rule that overlap out. If it
// does, it has to rule out the pair's shorter ones too.
pub fn find(
  sequences: Map<Text, Sequence>,
  is_named: pure fn(Str) -> Bool,
  is_wanted: pure fn(Str, Str, Size) -> Bool,
) -> List<Proposal> {
  catalog = Catalog.of(sequences, is_named)
  leads = best_leads(catalog, is_wanted)
  cache = cache_for(leads, catalog)
  found = parallel.map(leads, lead => {
    lead.proposal(catalog, cache) else next_best(lead, catalog, is_wanted)
  })

  found.filter_map(proposal => proposal)
}
