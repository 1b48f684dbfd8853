import ./helpers { version_of }

test "each way to write a sequence" {
  line = each("A1 ,0,-1,2,", "A1: 0, -1, 2", "A1 0 -1 2", "A1,0,-1,2", " A1 :\t0 -1 +2 \r")
  expect parse(line).batch == Map.of_pairs([("A1", version_of([0, -1, 2]))])
}

test "an offset follows the name" {
  offset = each(0, 1, -7, 999_999_999_999_999, -999_999_999_999_999)
  expect parse("A1@{offset}{each(" ,2,3,", ": 2, 3", ",2,3", "\t2 3")}").batch
    == Map.of_pairs([("A1", version_of([2, 3], offset))])
}

test "comments, blank lines and a byte-order mark are skipped" {
  expect parse("\u{feff}# A header\r\n\r\nb 1\n  # More\na 2\n").batch.keys() == ["b", "a"]
}

fn complaint(input: [u8]) -> Text {
  _ = parse(input) catch bad { return bad.message() }
  "accepted"
}

test "a mistake is reported with its line" {
  expect complaint("a 1\n\n1, 2, 3").starts_with("line 3: expected a name")
  expect complaint("a=1,2").starts_with("line 1: expected a name")
  expect complaint(each("a", "a:", "a ,", "a ,,")) == "line 1: the sequence has no terms"
  expect complaint(each("a 1,,2", "a 1 x", "a 1, 10 000", "a 1,,", "a 1, ..."))
    == "line 1: term 1, counting from 0, isn't an integer"
  expect complaint("a 1\na 1") == "line 2: a is on an earlier line too"
  expect complaint(['a', ' ', 255]) == "line 1: it isn't UTF-8"
}

test "a bad offset makes a bad line" {
  offset =
    each("", "-", "x", "1.5", "1@2", "1_0", "1000000000000000", "-1000000000000000", "9".repeat(30))
  expect complaint("a 1\nb@{offset} 1 2")
    == "line 2: the offset isn't an integer of at most 15 digits"
  expect complaint("@1 2 3").starts_with("line 1: expected a name")
  expect complaint("a@1") == "line 1: the sequence has no terms"
  expect complaint("a@1 1\na@2 1") == "line 2: a is on an earlier line too"
}

test "damaged input is read or refused, without a panic" (position: u8, byte: u8) {
  var input = copy "# c\nA1 ,0,-1,22,\nb@-1: 3 4\n".bytes
  input[Int(position) % input.size] = byte
  submitted = parse(input) catch _ { return }
  for _, parsed in submitted.batch {
    expect parsed.terms.integers().size == parsed.terms.count() > 0
  }
}

test "a b-file's name gives its sequence's" {
  expect name_for_bfile(each("b000045.txt", "new/b000045.txt", "/b1.txt/../b000045.txt"))
    == "A000045"
  expect name_for_bfile("b45.txt") == "A45"
  name = each("draft", "b", "b45a", "B45", "A000045", "a.txt", "b-1")
  expect name_for_bfile("in/{name}.txt") == name
  expect name_for_bfile(
    each(".txt", "45.txt", "b45", "b45.TXT", "a b.txt", "a@1.txt", "a.txt/")
  ) fails BadFileName { .. }
}

fn bfile(input: [u8]) -> Version {
  var submitted = Submission.empty()
  submitted.add_bfile("b1.txt", input)
  submitted.batch["A1"]
}

test "a b-file's first n is its offset" {
  expect bfile(each("-1 5\n0 -6\n1 7\n", "\u{feff}# A1\r\n\r\n -1\t5 \r\n#\n0  \t-06\r\n+1 +7"))
    == version_of([5, -6, 7], -1)
  expect bfile("999999999999999 1\n1000000000000000 2\n") == version_of([1, 2], 999_999_999_999_999)
}

fn bfile_complaint(input: [u8]) -> Text {
  _ = bfile(input) catch BadInput(bad) { return bad.message() }
  "accepted"
}

test "a mistake in a b-file is reported with the file and its line" {
  expect bfile_complaint(
    "# A1\n1 2\n{each("2", "2 x", "2 3 4", "2,3", "2 3 # c", "2\r3", "2 3,")}\n"
  ) == "b1.txt: line 3: expected two integers, n and a term"
  expect bfile_complaint("1 2\n{each("1", "3", "0", "x", "9".repeat(30))} 3\n")
    == "b1.txt: line 2: expected n = 2"
  expect bfile_complaint("{each("n", "1000000000000000")} 2\n")
    == "b1.txt: line 1: the offset isn't an integer of at most 15 digits"
  expect bfile_complaint(each("", "\n", "# A1\n")) == "b1.txt: the sequence has no terms"
  expect bfile_complaint(['1', ' ', 255]) == "b1.txt: line 1: it isn't UTF-8"
}

test "a damaged b-file is read or refused, without a panic" (position: u8, byte: u8) {
  var input = copy "# c\n-1 0\n0\t-22\n1 3\n".bytes
  input[Int(position) % input.size] = byte
  parsed = bfile(input) catch BadInput(_) { return }
  expect parsed.terms.integers().size == parsed.terms.count() > 0
}
