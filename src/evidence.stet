// Decides whether an overlap says enough to be worth an editor's time, by README.md's three tests:
// it's varied, it's more than a tip, and it isn't a geometric progression that one side leaves.
// None of them depends on scale, which lets the search compare sequences before it knows theirs.
import ./exact { ExactTerms }
import ./progressions { Progressions }
import ./relation { Relation, overlap }
import ./sequence { Sequence }
import ./sketch { Sketch }
import ./terms { Terms }
import ./variety
import ./view { View }

// An overlap this long needn't be a large share of either sequence.
const long_overlap = 16

// Among many sequences, the last few terms of one are often the first few of another.
pub fn is_tip(overlap_length: Size, side_length: Size) -> Bool {
  overlap_length < long_overlap and 3 * overlap_length < side_length
}

// What it takes to judge any overlap with a view in a few steps.
type Profile { length: Size, varied_ends: List<Size>, progressions: Progressions }

fn Profile.of(terms: Terms, view: View) -> Profile {
  sketched = Sketch.of(terms)
  Profile {
    length: sketched.length(view),
    varied_ends: variety.varied_stretch_ends(sketched.keys(view)),
    progressions: Progressions.of(sketched, ExactTerms.of(terms), view),
  }
}

// Judges an overlap on which our value `n` is a multiple of their value `n + shift`.
fn is_informative(ours: Profile, theirs: Profile, shift: Int) -> Bool {
  span = overlap(ours.length, theirs.length, shift)
  if is_tip(span.length(), min(ours.length, theirs.length)) { return false }

  varied_end = ours.varied_ends.get(span.start) else return false
  varied_end <= span.end
    and not ours.progressions.rule_out(span.start, span.end)
    and not theirs.progressions.rule_out(span.start + shift, span.end + shift)
}

// A view of a named sequence's terms, after the `skipped` ones.
data NamedView { name: Text, view: View, skipped: Size = 0 }

// Judges remembered matches. A view is profiled only once, however many of them it's in.
pub type Assessor { sequences: read Map<Text, Sequence>, profiles: Map<NamedView, Profile> = Map() }

pub fn Assessor.new(sequences: Map<Text, Sequence>) -> Assessor { Assessor { sequences } }

fn Assessor.passes(edit self, ours: NamedView, theirs: NamedView, shift: Int) -> Bool {
  for named in [ours, theirs] {
    if @profiles.has(named) { continue }
    terms = @sequences[named.name].terms
    @profiles[named] = Profile.of(terms.after(min(named.skipped, terms.count())), named.view)
  }

  is_informative(@profiles[ours], @profiles[theirs], shift)
}

// Judges a relation that holds. An added constant could make any run of equal steps fit any other,
// so a relation that has one is judged only by the differences. A plain multiple may be too.
pub fn Assessor.supports(edit self, target: Str, source: Str, relation: Relation) -> Bool {
  Relation { view, shift, skipped, .. } = relation
  by_terms = relation.constant.is_zero()
    and @passes(
      NamedView { name: target, view: :terms },
      NamedView { name: source, view, skipped },
      shift,
    )
  by_terms
    or (view is :terms
      and @passes(
        NamedView { name: target, view: :differences },
        NamedView { name: source, view: :differences },
        shift,
      ))
}
