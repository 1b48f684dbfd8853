// Finds the stretches of a view that are geometric progressions, which fit themselves at any shift.
import ./exact { ExactTerms }
import ./residue { times }
import ./sketch { Sketch }
import ./view { View }

// Where a view's values are geometric progressions. A run of one value isn't counted, since it's
// never varied.
pub type Progressions { ends: List<Size> }  // of the longest one from each start

// A value is only worked out from the exact terms where the stand-ins make a progression.
pub fn Progressions.of(sketched: Sketch, exact: ExactTerms, view: View) -> Progressions {
  (keys, stand_ins) = (sketched.keys(view), sketched.stand_ins(view))
  var ends = List<Size>()
  for k in 1..keys.size - 1 {
    is_geometric = keys[k] != keys[k + 1]
      and times(stand_ins[k - 1], stand_ins[k + 1]) == times(stand_ins[k], stand_ins[k])
      and is_geometric_mean(exact, view, k)
    if not is_geometric { ends.grow_to(k, k + 1) }
  }

  ends.grow_to(keys.size, keys.size)
  Progressions { ends }
}

fn is_geometric_mean(exact: ExactTerms, view: View, k: Int) -> Bool {
  middle = exact.view_value(view, k)
  exact.view_value(view, k - 1).mul(exact.view_value(view, k + 1)) == middle.mul(middle)
}

// Returns true if this varied stretch is geometric, and the view goes on to leave that progression.
// A progression fits itself at every shift, so a shift could be chosen just to push the place where
// two sequences part out of the overlap.
pub fn Progressions.rule_out(self, start: Size, end: Size) -> Bool {
  end <= @ends[start] < @ends.size
}
