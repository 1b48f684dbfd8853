// All that's remembered between runs, and the rules for changing it.
import bytes { Bytes }
import ./relation { Relation, Verdict }
import ./search
import ./submission { Batch }
import ./terms { Change, Terms }

// Two names in order, so that it's the same pair whichever is named first.
pub type Pair = (Text, Text)

pub fn pair_of(one: Str, other: Str) -> Pair {
  if one <= other { (one, other) } else { (other, one) }
}

// A relationship that has been reported, and how it stands on the terms that the index has now.
pub data Match { target: Text, source: Text, relation: Relation, verdict: Verdict }

pub type Index {
  pub readonly sequences: Map<Text, Terms>,  // oldest first
  pub readonly matches: Map<Pair, Match>,
}

pub Index is Bytes { is_saved = true }

pub fn Index.empty() -> Index { Index { sequences: Map(), matches: Map() } }

// What a submission did, for the report.
pub data Outcome { changes: Map<Text, Change>, fresh: List<Match> }

fn judge(sequences: Map<Text, Terms>, target: Str, source: Str, relation: Relation) -> Verdict {
  relation.check(sequences[target].integers(), sequences[source].integers())
}

fn store(edit sequences: Map<Text, Terms>, batch: Batch) -> Map<Text, Change> {
  var changes = Map<Text, Change>()
  for name, submitted in batch {
    change = if sequences.get(name) is some(stored) {
      terms.classify(stored, submitted)
    } else {
      :added
    }

    if change.replaces_terms() { sequences[name] = submitted }
    changes[name] = change
  }

  changes
}

fn Index.is_open_to(self, pair: Pair) -> Bool { not @matches.has(pair) }

// Searches for matches of the changed sequences, and remembers and returns them.
fn Index.discover(edit self, changed: Set<Text>) -> List<Match> {
  proposals = search.find(@sequences, changed, (one, other, _) => @is_open_to(pair_of(one, other)))
  var fresh = List<Match>()
  for proposal in proposals {
    search.Proposal { target, source, relation } = proposal
    verdict = judge(@sequences, target, source, relation)
    if not verdict.holds() { panic("the search only proposes relationships that hold") }

    found = Match { target, source, relation, verdict }
    @matches[pair_of(target, source)] = found
    fresh.push(found)
  }

  fresh
}

pub fn Index.submit(edit self, batch: Batch) -> Outcome {
  changes = store(edit @sequences, batch)
  changed = Set.of(changes.filter((_, change) => change.replaces_terms()).keys())
  Outcome { changes, fresh: @discover(changed) }
}
