import ./helpers { terms_of }

test "each way to write a sequence" {
  line = each("A1 ,0,-1,2,", "A1: 0, -1, 2", "A1 0 -1 2", "A1,0,-1,2", " A1 :\t0 -1 +2 \r")
  expect parse(line).batch == Map.of_pairs([("A1", terms_of([0, -1, 2]))])
}

test "comments, blank lines and a byte-order mark are skipped" {
  expect parse("\u{feff}# A header\r\n\r\nb 1\n  # More\na 2\n").batch.keys() == ["b", "a"]
}

fn complaint(input: [u8]) -> Text {
  _ = parse(input) catch bad { return bad.message() }
  "accepted"
}

test "a mistake is reported with its line" {
  expect complaint("a 1\n\n1, 2, 3").starts_with("line 3: expected a name")
  expect complaint("a=1,2").starts_with("line 1: expected a name")
  expect complaint(each("a", "a:", "a ,", "a ,,")) == "line 1: the sequence has no terms"
  expect complaint(each("a 1,,2", "a 1 x", "a 1, 10 000", "a 1,,", "a 1, ..."))
    == "line 1: term 1, counting from 0, isn't an integer"
  expect complaint("a 1\na 1") == "line 2: a is on an earlier line too"
  expect complaint(['a', ' ', 255]) == "line 1: it isn't UTF-8"
}

test "damaged input is read or refused, without a panic" (position: u8, byte: u8) {
  var input = copy "# c\nA1 ,0,-1,22,\nb: 3 4\n".bytes
  input[Int(position) % input.size] = byte
  submitted = parse(input) catch _ { return }
  for _, parsed in submitted.batch { expect parsed.integers().size == parsed.count() > 0 }
}
