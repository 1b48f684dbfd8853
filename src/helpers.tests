// Helpers for the tests of several modules.
import ./terms { Terms }

// Makes terms from integers that are separated by spaces.
pub fn terms_from(text: Str) -> Terms {
  var made = Terms.empty()
  for word in text.words() { expect made.push(word) }
  made
}

pub fn spaced(values: [Int]) -> Text { values.map(value => "{value}").join(" ") }

pub fn terms_of(values: [Int]) -> Terms { terms_from(spaced(values)) }
