// Machine words that stand for the values of a sequence's views in the search. Whatever the terms,
// - if one stretch of values is a multiple of another, so are their stand-ins, modulo the prime
// - only the value 0 has the stand-in 0, or the key 0
// - two values of a view have the same key just if they're equal.
//
// Nearly always, residues do for both stand-ins and keys. But multiples of the prime would pass for
// zeros, and values that differ by such a multiple for a run.
import big { Integer }
import ./exact { ExactTerms }
import ./residue { Residue, Residues }
import ./terms { Terms }
import ./variety
import ./view { View }

// A view for which the residues won't do. Its stand-ins and keys are listed, from its own values.
data ListedView { view: View, stand_ins: List<Residue>, keys: List<u64> }

pub type Sketch { residues: Residues, listed_views: List<ListedView> }

// Returns the residue of what's left once the prime is divided out. As with plain residues, a
// product's is the product of its factors'.
fn stand_in(value: Integer) -> Residue {
  if value.is_zero() { return 0 }

  prime = Integer.from_int(Int(residue.prime))
  var left = copy value
  loop {
    division = left.div_rem_floor(prime) else panic("the prime isn't 0")
    remainder = division.remainder.magnitude.to_u64() else panic("it's below the prime")
    if remainder != 0 { return remainder }
    left = division.quotient
  }
}

// Returns true if running totals that share a residue are equal, counting the empty total. It
// doesn't work them out, since after one huge term they're all huge. It puts them in groups whose
// totals are too close together to share a residue, unless they're equal. Two in different groups
// are equal if the terms between them add up to 0.
fn tell_totals_apart(residues: Residues, exact: ExactTerms) -> Bool {
  reach = Int(residue.prime / 2)
  var group_start = 0, from_groups_first = 0
  var latest = Map<Residue, Size>()  // how many terms the last total with this residue had
  latest[0] = 0
  for k, term in exact.terms {
    count = k + 1
    if term.add_int(from_groups_first).to_int() is some(distance) and -reach <= distance <= reach {
      from_groups_first = distance
    } else {
      (group_start, from_groups_first) = (count, 0)
    }

    earlier = replace(edit latest.get_or_insert(residues.value(:totals, k), count), count)
    if earlier < group_start and not exact.sum(earlier, count).is_zero() { return false }
  }

  true
}

pub fn Sketch.of(terms: Terms) -> Sketch {
  residues = Residues.of(terms)
  doubtful = View.all.filter(view => not residues.tell_values_apart(view))
  if doubtful.is_empty() { return Sketch { residues, listed_views: [] } }

  exact = ExactTerms.of(terms)
  listed_views = doubtful.filter_map(view => {
    if view is :totals and tell_totals_apart(residues, exact) { return none }
    values = view.values(exact.terms)
    stand_ins = values.map(value => stand_in(value))
    ListedView { view, stand_ins, keys: variety.keys_of(values) }
  })

  Sketch { residues, listed_views }
}

pub fn Sketch.length(self, view: View) -> Size { @residues.length(view) }

fn Sketch.listed(self, view: View) -> read ListedView? {
  @listed_views.first_where(listed => listed.view == view)
}

pub fn Sketch.stand_in(self, view: View, k: Int) -> Residue {
  listed = @listed(view) else return @residues.value(view, k)
  listed.stand_ins[k]
}

pub fn Sketch.stand_ins(self, view: View) -> List<Residue> {
  listed = @listed(view) else return @residues.values(view)
  listed.stand_ins
}

pub fn Sketch.keys(self, view: View) -> List<u64> {
  if @listed(view) is some(listed) { return listed.keys }
  List<u64>.filled_by(@length(view), k => @residues.value(view, k))
}
