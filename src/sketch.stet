// Machine words that stand for the values of a sequence's views in the search. Whatever the terms,
// - if one stretch of values is a multiple of another, so are their stand-ins, modulo the prime
// - only the value 0 has the stand-in 0, or the key 0
// - two values of a view have the same key just if they're equal.
//
// Nearly always, residues do for both stand-ins and keys. But multiples of the prime would pass for
// zeros, and values that differ by such a multiple for a run.
import big { Integer }
import ./evidence
import ./residue { Residue, Residues }
import ./terms { Terms }
import ./view { View }

data ExactView { stand_ins: List<Residue>, keys: List<u64> }

pub type Sketch {
  residues: Residues,
  exact_views: List<ExactView>,  // one for each view, or else none, if the residues will do
}

// Returns the residue of what's left once the prime is divided out. As with plain residues, a
// product's is the product of its factors'.
fn stand_in(value: Integer) -> Residue {
  if value.is_zero() { return 0 }

  prime = Integer.from_int(Int(residue.prime))
  var left = copy value
  loop {
    division = left.div_rem_floor(prime) else panic("the prime isn't 0")
    remainder = division.remainder.magnitude.to_u64() else panic("it's below the prime")
    if remainder != 0 { return remainder }
    left = division.quotient
  }
}

pub fn Sketch.of(terms: Terms) -> Sketch {
  residues = Residues.of(terms)
  if residues.tell_values_apart() { return Sketch { residues, exact_views: [] } }

  integers = terms.integers()
  exact_views = View.all.map(view => {
    values = view.values(integers)
    ExactView { stand_ins: values.map(value => stand_in(value)), keys: evidence.keys_of(values) }
  })

  Sketch { residues, exact_views }
}

pub fn Sketch.length(self, view: View) -> Size { @residues.length(view) }

pub fn Sketch.stand_in(self, view: View, k: Int) -> Residue {
  exact = @exact_views.get(Int(view)) else return @residues.value(view, k)
  exact.stand_ins[k]
}

pub fn Sketch.stand_ins(self, view: View) -> List<Residue> {
  exact = @exact_views.get(Int(view)) else return @residues.values(view)
  exact.stand_ins
}

pub fn Sketch.keys(self, view: View) -> List<u64> {
  if @exact_views.get(Int(view)) is some(exact) { return exact.keys }
  List<u64>.filled_by(@length(view), k => @residues.value(view, k))
}
