// Finds where a view of one sequence fits a view of another, without comparing every pair.
//
// An overlap always begins at the start of one of its two sides, and an informative one begins with
// a varied stretch. So it's enough to put each view's opening stretch in a table, and to look up
// the stretch at every position of every view.
//
// Thousands of views may open alike, so those aren't compared one by one either. An overlap also
// ends where one of its sides does. If that's the side that opens it, it's looked up by the
// fingerprint of that whole side, and otherwise by the fingerprint of the other side's tail.
//
// Each fit is informative if it's exact. It's varied and more than a tip by the way it's found, and
// only the side that goes on past it can leave a geometric progression. So that side rules out all
// such fits at once, whatever it's paired with.
import parallel
import ./catalog { Catalog }
import ./evidence
import ./exact { ExactTerms }
import ./fingerprint { Fingerprints }
import ./progressions { Progressions }
import ./sketch { Sketch }
import ./terms { Terms }
import ./variety
import ./view { View }

// A view of the sequence that has this position in the catalog.
pub data Side { sequence: Size, view: View }

// Going by their fingerprints, `probe` from `start` on is a multiple of `opener`, as far as both
// go, which is `length` values.
pub data Fit { probe: Side, start: Size, opener: Side, length: Size }

// `print` is the fingerprint of the side's opening stretch, and `whole` that of all its values.
data Opening { side: Side, length: Size, print: u64, whole: u64 }

fn openings_of(sketched: Sketch, sequence: Size) -> List<Opening> {
  View.all.filter_map(view => {
    end = try variety.first_varied_end(sketched.keys(view))
    (prints, length) = (Fingerprints.of(sketched.stand_ins(view)), sketched.length(view))
    Opening {
      side: Side { sequence, view },
      length,
      print: prints.between(0, end),
      whole: prints.between(0, length),
    }
  })
}

type Openings {
  sorted: List<Opening>,
  ranges: Map<u64, (Size, Size)>,  // where those with each print are
}

fn Openings.of(take openings: List<Opening>) -> Openings {
  openings.sort_by(opening => (opening.print, opening.length, opening.whole))
  var ranges = Map<u64, (Size, Size)>()
  for at, opening in openings { ranges.get_or_insert(opening.print, (at, at)).1 = at + 1 }
  Openings { sorted: openings, ranges }
}

fn Openings.of_all(catalog: Catalog) -> Openings {
  Openings.of(
    joined(parallel.filled_by(catalog.size(), at => openings_of(catalog.sketches[at], at)))
  )
}

fn Openings.only_named(self, catalog: Catalog) -> Openings {
  Openings.of(@sorted.filter(opening => catalog.is_named[opening.side.sequence]))
}

// Returns the openings that have this print, in order of `length` and then `whole`.
fn Openings.alike(self, print: u64) -> [Opening] {
  (start, end) = @ranges.get(print) else (0, 0)
  @sorted[start..end]
}

// Of some sides that open alike, finds those whose values all fit in the probe from `start` on.
// Passes on those of each length together.
fn each_fitting_whole(
  alike: [Opening],
  probe: Fingerprints,
  start: Size,
  room: Size,
  handle: fn(Size, [Opening]),
) {
  var rest = alike
  while rest.first() is some(shortest) and shortest.length <= room {
    (length, whole) = (shortest.length, probe.between(start, start + shortest.length))
    as_long = rest[..rest.partition_point(opening => opening.length == length)]
    from_first = as_long[as_long.partition_point(opening => opening.whole < whole)..]
    handle(length, from_first[..from_first.partition_point(opening => opening.whole == whole)])
    rest = rest[as_long.size..]
  }
}

// The sequence whose fits are being found. Its progressions take exact arithmetic, so a view's are
// only worked out once it has a fit.
type Subject {
  sequence: Size,
  sketched: read Sketch,
  terms: read Terms,
  exact: ExactTerms? = none,  // read once, for the first view that needs them
  progressions: Map<View, Progressions> = Map(),
}

fn Subject.of(catalog: Catalog, sequence: Size) -> Subject {
  Subject { sequence, sketched: catalog.sketches[sequence], terms: catalog.terms(sequence) }
}

fn Subject.rules_out(edit self, view: View, start: Size, end: Size) -> Bool {
  if not @progressions.has(view) {
    if @exact is none { @exact = ExactTerms.of(@terms) }
    exact = @exact else panic("the exact terms were just read")
    @progressions[view] = Progressions.of(@sketched, exact, view)
  }

  @progressions[view].rule_out(start, end)
}

// A side's values from `start` to its end, which begin as some side does. `print` is the
// fingerprint of their opening stretch, and `whole` that of them all.
data Tail { side: Side, start: Size, print: u64, whole: u64, is_tip: Bool }

// Passes on the fits in which all of another sequence's view lies in one of this one's. Returns the
// tails where a view might run off the end.
fn Subject.scan(edit self, openings: Openings, handle: fn(Fit)) -> List<Tail> {
  (sequence, sketched) = (@sequence, @sketched)
  var tails = List<Tail>()
  for view in View.all {
    (probe, length) = (Side { sequence, view }, sketched.length(view))
    prints = Fingerprints.of(sketched.stand_ins(view))
    for start, end in variety.varied_stretch_ends(sketched.keys(view)) {
      print = prints.between(start, end)
      alike = openings.alike(print)
      if alike.all(opening => opening.side.sequence == sequence) { continue }

      each_fitting_whole(alike, prints, start, length - start, (count, fitting) => {
        if fitting.all(opening => opening.side.sequence == sequence) { return }
        if @rules_out(view, start, start + count) { return }
        for opening in fitting {
          if opening.side.sequence == sequence { continue }
          handle(Fit { probe, start, opener: opening.side, length: count })
        }
      })

      // A tail from 0 is the whole view, which the other sequence's scan looks for.
      if start == 0 { continue }
      is_tip = evidence.is_tip(length - start, length)
      tails.push(Tail { side: probe, start, print, whole: prints.between(start, length), is_tip })
    }
  }

  tails
}

// By their `whole` and `is_tip`.
type Tails = Map<(u64, Bool), List<Tail>>

// Passes on the fits in which a view of this sequence begins with another's tail, and goes on past
// it, longest first. Those that are only a tip of both sides are left out.
fn Subject.continuing(edit self, tails: Tails, handle: fn(Fit)) {
  (sequence, sketched) = (@sequence, @sketched)
  for view in View.all {
    (opener, length) = (Side { sequence, view }, sketched.length(view))
    prints = Fingerprints.of(sketched.stand_ins(view))
    for end in reverse 1..length {
      for is_their_tip in [false, true] {
        if is_their_tip and evidence.is_tip(end, length) { continue }
        alike = tails.get((prints.between(0, end), is_their_tip)) else continue
        if alike.all(tail => tail.side.sequence == sequence) or @rules_out(view, 0, end) {
          continue
        }

        for tail in alike {
          if tail.side.sequence == sequence { continue }
          handle(Fit { probe: tail.side, start: tail.start, opener, length: end })
        }
      }
    }
  }
}

// The tails that the scans left, for the sequences that may continue them.
type LooseEnds { named: Tails = Tails(), others: Tails = Tails(), prints: Set<u64> = Set() }

fn LooseEnds.add(edit self, tail: Tail, catalog: Catalog) {
  edit tails = if catalog.is_named[tail.side.sequence] { @named } else { @others }
  tails.get_or_insert((tail.whole, tail.is_tip), []).push(tail)
  @prints.add(tail.print)
}

// Returns the sequences that have a view that opens as one of these tails does.
fn LooseEnds.opened_by(self, openings: Openings) -> List<Size> {
  var sequences = Set<Size>()
  for print in @prints {
    for opening in openings.alike(print) { sequences.add(opening.side.sequence) }
  }

  sequences.keys()
}

// Finds the fits that end where their opener does, in a group for each probe's sequence.
fn fold_whole_openers<T: Owned + Copy>(
  catalog: Catalog,
  openings: Openings,
  empty: T,
  add: pure fn(edit T, Fit),
) -> (List<T>, LooseEnds) {
  named_openings = openings.only_named(catalog)
  scans = parallel.filled_by(catalog.size(), at => {
    var group = copy empty, subject = Subject.of(catalog, at)
    wanted = if catalog.is_named[at] { openings } else { named_openings }
    tails = subject.scan(wanted, fit => add(edit group, fit))
    (group, tails)
  })

  var groups = List<T>(), ends = LooseEnds {}
  for (group, tails) in take scans {
    groups.push(group)
    for tail in tails { ends.add(tail, catalog) }
  }

  (groups, ends)
}

// Finds the fits whose opener goes on past the probe's end, in a group for each opener's sequence.
fn fold_continued_tails<T: Owned + Copy>(
  catalog: Catalog,
  openings: Openings,
  ends: LooseEnds,
  empty: T,
  add: pure fn(edit T, Fit),
) -> List<T> {
  parallel.map(ends.opened_by(openings), at => {
    var group = copy empty, subject = Subject.of(catalog, at)
    subject.continuing(ends.named, fit => add(edit group, fit))
    if catalog.is_named[at] { subject.continuing(ends.others, fit => add(edit group, fit)) }
    group
  })
}

// Finds every fit that includes a named sequence, and is informative if it's exact. There may be
// far too many to hold, so `add` sums them up in groups, each starting from `empty`.
pub fn fold_all<T: Owned + Copy>(catalog: Catalog, empty: T, add: pure fn(edit T, Fit)) -> List<T> {
  openings = Openings.of_all(catalog)
  var (groups, ends) = fold_whole_openers(catalog, openings, empty, add)
  groups.append(fold_continued_tails(catalog, openings, ends, empty, add))
  groups
}

fn joined<T>(take lists: List<List<T>>) -> List<T> {
  var items = List<T>()
  for list in take lists { items.append(list) }
  items
}
