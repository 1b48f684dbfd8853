// Decides whether an overlap says enough to be worth an editor's time. README.md gives the rules.
// None of them depends on scale, which lets the search compare sequences before it knows theirs.
import big { Integer }
import ./exact { ExactTerms }
import ./relation { Relation, overlap }
import ./residue { times }
import ./sequence { Sequence }
import ./sketch { Sketch }
import ./terms { Terms }
import ./view { View }

const values_needed = 6

// A sequence of few values, such as one of 0s and 1s, shows its variety in blocks of terms. More
// blocks are needed than one irregular term could give to two that alternate.
const block_length = 8
const blocks_needed = 12

// Among thousands of sequences of bits, short stretches coincide by chance. So a pattern has to be
// this long, unless it has this many different nonzero values.
const long_pattern = 32
const pattern_values = 3

// A sparse pattern shows its variety in the distances between its successive nonzero terms.
const distances_needed = 6
const long_sparse_pattern = 32

// An overlap this long needn't be a large share of either sequence.
const long_overlap = 16

// Returns a key for each item, which only equal items share. Only `nothing` has the key 0.
fn numbered<T: Key + Copy>(items: [T], nothing: T) -> List<u64> {
  var numbers = Map<T, u64>(), keys = List<u64>.filled(items.size, 0)
  numbers.reserve(items.size + 1)
  numbers[nothing] = 0
  for at, item in items {
    unused = u64(numbers.size)
    keys[at] = numbers.get_or_insert(item, unused)
  }

  keys
}

pub fn keys_of(values: [Integer]) -> List<u64> { numbered(values, Integer.from_int(0)) }

// Returns, for each start, where the shortest stretch that has `needed` different keys ends. A key
// of 0 doesn't count. Starts that have no such stretch come last, and are left out.
fn ends_with_enough(keys: [u64], needed: Int) -> List<Size> {
  // Where each different key of the current stretch was last seen, in order. There are so few that
  // a list is quicker than a Map.
  var last_seen = List<Size>(), ends = List<Size>()
  last_seen.reserve(needed)
  ends.reserve(keys.size)
  for at, key in keys {
    if key == 0 { continue }
    if last_seen.find_where(earlier => keys[earlier] == key) is some(k) { last_seen.remove(k) }
    last_seen.push(at)
    if last_seen.size == needed { ends.grow_to(last_seen.remove(0) + 1, at + 1) }
  }

  ends
}

// A block that ends by repeating a term only continues a run, so it gets the key that doesn't
// count.
fn block_keys(values: [u64]) -> List<u64> {
  run: [u64; block_length] = [0; block_length]
  blocks = List.filled_by(values.size - block_length + 1, start => {
    var block = run
    block.copy_from(values[start..start + block_length])
    if block[block_length - 1] == block[block_length - 2] { run } else { block }
  })

  numbered(blocks, run)
}

// Returns each nonzero value's distance to the next one. Every other position has 0.
fn distance_keys(values: [u64]) -> List<u64> {
  var distances = List<u64>.filled(values.size, 0), previous: Size? = none
  for at, value in values {
    if value == 0 { continue }
    if previous is some(from) { distances[from] = u64(at - from) }
    previous = at
  }

  distances
}

// Returns, for each start, where the shortest varied stretch ends. Starts that have no such stretch
// come last, and are left out. It only matters which values are equal and which are 0, so they're
// given by their keys.
pub fn varied_stretch_ends(values: [u64]) -> List<Size> {
  var ends = ends_with_enough(values, values_needed)

  // Usually the values suffice within fewer terms than the blocks or the distances would take.
  shortest_pattern = blocks_needed + block_length - 1
  pattern_starts = values.size - shortest_pattern + 1
  if ends.size >= pattern_starts
      and every start in 0..pattern_starts { ends[start] <= start + shortest_pattern } {
    return ends
  }

  several_ends = ends_with_enough(values, pattern_values)
  for start, blocks_end in ends_with_enough(block_keys(values), blocks_needed) {
    long_end = start + long_pattern
    end = max(blocks_end + block_length - 1, min(several_ends.get(start) else long_end, long_end))
    if end > values.size { break }
    keep_earliest(edit ends, start, end)
  }

  distances = distance_keys(values)
  for start, distances_end in ends_with_enough(distances, distances_needed) {
    // A distance only counts if the term at its far end is in the stretch too.
    last = distances_end - 1
    end = max(last + Int(distances[last]) + 1, start + long_sparse_pattern)
    if end > values.size { break }
    keep_earliest(edit ends, start, end)
  }

  ends
}

// `ends` already has an end for every start before this one.
fn keep_earliest(edit ends: List<Size>, start: Size, end: Size) {
  if start < ends.size { ends[start] = min(ends[start], end) } else { ends.push(end) }
}

// Most sequences are varied within this many values. This only affects speed.
const usual_opening = 10

// Returns the first of `varied_stretch_ends(values)`.
pub fn first_varied_end(values: [u64]) -> Size? {
  varied_stretch_ends(values.first_items(usual_opening)).first()
    else varied_stretch_ends(values).first()
}

// Among many sequences, the last few terms of one are often the first few of another.
pub fn is_tip(overlap_length: Size, side_length: Size) -> Bool {
  overlap_length < long_overlap and 3 * overlap_length < side_length
}

// Where a view's values are geometric progressions. A run of one value isn't counted, since it's
// never varied.
pub type Progressions { ends: List<Size> }  // of the longest one from each start

// Exact values are only worked out where the stand-ins make a progression.
pub fn Progressions.of(sketched: Sketch, exact: ExactTerms, view: View) -> Progressions {
  (keys, stand_ins) = (sketched.keys(view), sketched.stand_ins(view))
  var ends = List<Size>()
  for k in 1..keys.size - 1 {
    is_geometric = keys[k] != keys[k + 1]
      and times(stand_ins[k - 1], stand_ins[k + 1]) == times(stand_ins[k], stand_ins[k])
      and is_geometric_mean(exact, view, k)
    if not is_geometric { ends.grow_to(k, k + 1) }
  }

  ends.grow_to(keys.size, keys.size)
  Progressions { ends }
}

fn is_geometric_mean(exact: ExactTerms, view: View, k: Int) -> Bool {
  middle = exact.view_value(view, k)
  exact.view_value(view, k - 1).mul(exact.view_value(view, k + 1)) == middle.mul(middle)
}

// Returns true if this varied stretch is geometric, and the view goes on to leave that progression.
// A progression fits itself at every shift, so a shift could be chosen just to push the place where
// two sequences part out of the overlap.
pub fn Progressions.rule_out(self, start: Size, end: Size) -> Bool {
  end <= @ends[start] < @ends.size
}

// What it takes to judge any overlap with a view in a few steps.
type Profile { length: Size, varied_ends: List<Size>, progressions: Progressions }

fn Profile.of(terms: Terms, view: View) -> Profile {
  sketched = Sketch.of(terms)
  Profile {
    length: sketched.length(view),
    varied_ends: varied_stretch_ends(sketched.keys(view)),
    progressions: Progressions.of(sketched, ExactTerms.of(terms.integers()), view),
  }
}

// Judges an overlap on which our value `n` is a multiple of their value `n + shift`.
fn is_informative(ours: Profile, theirs: Profile, shift: Int) -> Bool {
  span = overlap(ours.length, theirs.length, shift)
  if is_tip(span.length(), min(ours.length, theirs.length)) { return false }

  varied_end = ours.varied_ends.get(span.start) else return false
  varied_end <= span.end
    and not ours.progressions.rule_out(span.start, span.end)
    and not theirs.progressions.rule_out(span.start + shift, span.end + shift)
}

// A view of a named sequence's terms, after the `skipped` ones.
data NamedView { name: Text, view: View, skipped: Size = 0 }

// Judges remembered matches. A view is profiled only once, however many of them it's in.
pub type Assessor { sequences: read Map<Text, Sequence>, profiles: Map<NamedView, Profile> = Map() }

pub fn Assessor.new(sequences: Map<Text, Sequence>) -> Assessor { Assessor { sequences } }

fn Assessor.passes(edit self, ours: NamedView, theirs: NamedView, shift: Int) -> Bool {
  for named in [ours, theirs] {
    if @profiles.has(named) { continue }
    terms = @sequences[named.name].terms
    @profiles[named] = Profile.of(terms.after(min(named.skipped, terms.count())), named.view)
  }

  is_informative(@profiles[ours], @profiles[theirs], shift)
}

// Judges a relation that holds. An added constant could make any run of equal steps fit any other,
// so a relation that has one is judged only by the differences. A plain multiple may be too.
pub fn Assessor.supports(edit self, target: Str, source: Str, relation: Relation) -> Bool {
  Relation { view, shift, skipped, .. } = relation
  by_terms = relation.constant.is_zero()
    and @passes(
      NamedView { name: target, view: :terms },
      NamedView { name: source, view, skipped },
      shift,
    )
  by_terms
    or (view is :terms
      and @passes(
        NamedView { name: target, view: :differences },
        NamedView { name: source, view: :differences },
        shift,
      ))
}
