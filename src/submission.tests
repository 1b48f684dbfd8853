import ./helpers { version_of }

test "each way to write a sequence" {
  line = each("A1 ,0,-1,2,", "A1: 0, -1, 2", "A1 0 -1 2", "A1,0,-1,2", " A1 :\t0 -1 +2 \r")
  expect parse(line).batch == Map.of_pairs([("A1", version_of([0, -1, 2]))])
}

test "an offset follows the name" {
  offset = each(0, 1, -7, 999_999_999_999_999, -999_999_999_999_999)
  expect parse("A1@{offset}{each(" ,2,3,", ": 2, 3", ",2,3", "\t2 3")}").batch
    == Map.of_pairs([("A1", version_of([2, 3], offset))])
}

test "comments, blank lines and a byte-order mark are skipped" {
  expect parse("\u{feff}# A header\r\n\r\nb 1\n  # More\na 2\n").batch.keys() == ["b", "a"]
}

fn complaint(input: [u8]) -> Text {
  _ = parse(input) catch bad { return bad.message() }
  "accepted"
}

test "a mistake is reported with its line" {
  expect complaint("a 1\n\n1, 2, 3").starts_with("line 3: expected a name")
  expect complaint("a=1,2").starts_with("line 1: expected a name")
  expect complaint(each("a", "a:", "a ,", "a ,,")) == "line 1: the sequence has no terms"
  expect complaint(each("a 1,,2", "a 1 x", "a 1, 10 000", "a 1,,", "a 1, ..."))
    == "line 1: term 1, counting from 0, isn't an integer"
  expect complaint("a 1\na 1") == "line 2: a is on an earlier line too"
  expect complaint(['a', ' ', 255]) == "line 1: it isn't UTF-8"
}

test "a bad offset makes a bad line" {
  offset =
    each("", "-", "x", "1.5", "1@2", "1_0", "1000000000000000", "-1000000000000000", "9".repeat(30))
  expect complaint("a 1\nb@{offset} 1 2")
    == "line 2: the offset isn't an integer of at most 15 digits"
  expect complaint("@1 2 3").starts_with("line 1: expected a name")
  expect complaint("a@1") == "line 1: the sequence has no terms"
  expect complaint("a@1 1\na@2 1") == "line 2: a is on an earlier line too"
}

test "damaged input is read or refused, without a panic" (position: u8, byte: u8) {
  var input = copy "# c\nA1 ,0,-1,22,\nb@-1: 3 4\n".bytes
  input[Int(position) % input.size] = byte
  submitted = parse(input) catch _ { return }
  for _, parsed in submitted.batch {
    expect parsed.terms.integers().size == parsed.terms.count() > 0
  }
}
