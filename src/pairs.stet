// The pairs of names that matches and rulings are filed under.
import ./sequence { Sequence }

// Two names in order, so that it's the same pair whichever is named first.
pub type Pair = (Text, Text)

pub fn pair_of(one: Str, other: Str) -> Pair {
  claim (result.0 == one and result.1 == other) or (result.0 == other and result.1 == one)

  if one <= other { (one, other) } else { (other, one) }
}

// A ruling finds its pair whichever name is given first.
pub proof fn names_may_come_in_either_order(one: Str, other: Str) {
  claim pair_of(one, other) == pair_of(other, one)
}

pub fn has_both(sequences: Map<Text, Sequence>, pair: Pair) -> Bool {
  sequences.has(pair.0) and sequences.has(pair.1)
}

pub fn includes(pair: Pair, name: Str) -> Bool { pair.0 == name or pair.1 == name }
