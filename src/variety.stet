// Finds the stretches of a list of values that are varied, by README.md's rule.
import big { Integer }

const values_needed = 6

// A sequence of few values, such as one of 0s and 1s, shows its variety in blocks of terms. More
// blocks are needed than one irregular term could give to two that alternate.
const block_length = 8
const blocks_needed = 12

// Among thousands of sequences of bits, short stretches coincide by chance. So a pattern has to be
// this long, unless it has this many different nonzero values.
const long_pattern = 32
const pattern_values = 3

// A sparse pattern shows its variety in the distances between its successive nonzero terms.
const distances_needed = 6
const long_sparse_pattern = 32

// Returns a key for each item, which only equal items share. Only `nothing` has the key 0.
fn numbered<T: Key + Copy>(items: [T], nothing: T) -> List<u64> {
  var numbers = Map<T, u64>(), keys = List<u64>.filled(items.size, 0)
  numbers.reserve(items.size + 1)
  numbers[nothing] = 0
  for at, item in items {
    unused = u64(numbers.size)
    keys[at] = numbers.get_or_insert(item, unused)
  }

  keys
}

pub fn keys_of(values: [Integer]) -> List<u64> { numbered(values, Integer.from_int(0)) }

// Returns, for each start, where the shortest stretch that has `needed` different keys ends. A key
// of 0 doesn't count. Starts that have no such stretch come last, and are left out.
fn ends_with_enough(keys: [u64], needed: Int) -> List<Size> {
  // Where each different key of the current stretch was last seen, in order. There are so few that
  // a list is quicker than a Map.
  var last_seen = List<Size>(), ends = List<Size>()
  last_seen.reserve(needed)
  ends.reserve(keys.size)
  for at, key in keys {
    if key == 0 { continue }
    if last_seen.find_where(earlier => keys[earlier] == key) is some(k) { last_seen.remove(k) }
    last_seen.push(at)
    if last_seen.size == needed { ends.grow_to(last_seen.remove(0) + 1, at + 1) }
  }

  ends
}

// A block that ends by repeating a term only continues a run, so it gets the key that doesn't
// count.
fn block_keys(values: [u64]) -> List<u64> {
  run: [u64; block_length] = [0; block_length]
  blocks = List.filled_by(values.size - block_length + 1, start => {
    var block = run
    block.copy_from(values[start..start + block_length])
    if block[block_length - 1] == block[block_length - 2] { run } else { block }
  })

  numbered(blocks, run)
}

// Returns each nonzero value's distance to the next one. Every other position has 0.
fn distance_keys(values: [u64]) -> List<u64> {
  var distances = List<u64>.filled(values.size, 0), previous: Size? = none
  for at, value in values {
    if value == 0 { continue }
    if previous is some(from) { distances[from] = u64(at - from) }
    previous = at
  }

  distances
}

// Returns, for each start, where the shortest varied stretch ends. Starts that have no such stretch
// come last, and are left out. It only matters which values are equal and which are 0, so they're
// given by their keys.
pub fn varied_stretch_ends(values: [u64]) -> List<Size> {
  var ends = ends_with_enough(values, values_needed)

  // Usually the values suffice within fewer terms than the blocks or the distances would take.
  shortest_pattern = blocks_needed + block_length - 1
  pattern_starts = values.size - shortest_pattern + 1
  if ends.size >= pattern_starts
      and every start in 0..pattern_starts { ends[start] <= start + shortest_pattern } {
    return ends
  }

  several_ends = ends_with_enough(values, pattern_values)
  for start, blocks_end in ends_with_enough(block_keys(values), blocks_needed) {
    long_end = start + long_pattern
    end = max(blocks_end + block_length - 1, min(several_ends.get(start) else long_end, long_end))
    if end > values.size { break }
    keep_earliest(edit ends, start, end)
  }

  distances = distance_keys(values)
  for start, distances_end in ends_with_enough(distances, distances_needed) {
    // A distance only counts if the term at its far end is in the stretch too.
    last = distances_end - 1
    end = max(last + Int(distances[last]) + 1, start + long_sparse_pattern)
    if end > values.size { break }
    keep_earliest(edit ends, start, end)
  }

  ends
}

// `ends` already has an end for every start before this one.
fn keep_earliest(edit ends: List<Size>, start: Size, end: Size) {
  if start < ends.size { ends[start] = min(ends[start], end) } else { ends.push(end) }
}

// Most sequences are varied within this many values. This only affects speed.
const usual_opening = 10

// Returns the first of `varied_stretch_ends(values)`.
pub fn first_varied_end(values: [u64]) -> Size? {
  varied_stretch_ends(values.first_items(usual_opening)).first()
    else varied_stretch_ends(values).first()
}
