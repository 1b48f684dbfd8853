// The sequences as the search sees them. Each is known by its position in the index, oldest first.
import parallel
import ./sequence { Sequence }
import ./sketch { Sketch }
import ./terms { Terms }

pub type Catalog {
  pub readonly sequences: read Map<Text, Sequence>,
  pub readonly sketches: List<Sketch>,
  pub readonly is_named: List<Bool>,  // Only pairs that include a named sequence are searched.
}

pub fn Catalog.of(sequences: Map<Text, Sequence>, is_named: pure fn(Str) -> Bool) -> Catalog {
  Catalog {
    sequences,
    sketches: parallel.filled_by(sequences.size, at => Sketch.of(sequences.value_at(at).terms)),
    is_named: parallel.filled_by(sequences.size, at => is_named(sequences.key_at(at))),
  }
}

pub fn Catalog.size(self) -> Size { @sequences.size }

pub fn Catalog.name(self, at: Size) -> Str { @sequences.key_at(at) }

pub fn Catalog.terms(self, at: Size) -> read Terms { @sequences.value_at(at).terms }
