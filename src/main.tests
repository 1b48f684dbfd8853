// These tests run the real main on a simulated machine.
import server/scenarios {
  CommandResult, check_all_or_nothing, check_concurrent, read_file_bytes, run_command,
  start_command, write_file,
}
import ./helpers { generate, is_square, ones_at, primes }

// ## Setups and helpers

const files: List<(Text, Text)> = [
  ("old", "fib ,0,1,1,2,3,5,8,13,21,34,55,89,\nodd: 1 3 5 7 9 11 13 15\n"),
  ("new", "twice: 2, 4, 6, 10, 16, 26, 42, 68\nsquares: 0 1 4 9 16 25 36 49\n"),
  ("longer", "twice: 2, 4, 6, 10, 16, 26, 42, 68, 110, 177\n"),
  ("corrected", "twice: 3, 6, 9, 15, 24, 39\n"),
  ("twice.txt", "-1 2\n0 2\n1 4\n"),
  ("more/odd.txt", "7 15\n8 17\n"),
]

// This was saved before an index's terms and pairs were tested as it's read.
const first_release: [u8] = embed "golden/first-release.bin"

// This has the squares' pattern twice, and was saved by a release that didn't match the two.
const before_sparse_patterns: [u8] = embed "golden/before-sparse-patterns.bin"

// Runs a test's commands on a machine whose index has the sequences of the file `old`.
fn with_tool(scene: fn()) {
  scenarios.run(
    main,
    autostart: false,
    files: files.map(((name, text)) => (name[..], text.bytes)),
    () => {
      expect run_command("submit old")
        == CommandResult { stdout: "Read 2 sequences: 2 added.\n\nNothing to report.\n" }
      scene()
    },
  )
}

// Runs a test's commands on an index of the primes and a draft of them, which were dismissed.
fn with_dismissed_draft(scene: fn()) {
  scenarios.run(main, autostart: false, () => {
    expect submit_lines([
      line_of("A000040@1", primes[..12]),
      line_of("draft@1", primes[..10]),
    ]).exit_code == 0
    expect run_command("dismiss draft A000040") == prints("Dismissed A000040 and draft.")
    scene()
  })
}

// Runs a test's commands on an index where A000040 gained a term in front after its dismissal.
fn with_term_in_front(scene: fn()) {
  with_dismissed_draft(() => {
    expect submit_lines(["A000040@0 ,1,2,3,\n"]) == prints("""
      Read 1 sequence: 1 extended.
        A000040 now begins at n = 0, not 1.

      Nothing to report.
      """)
    scene()
  })
}

fn line_of(name: Str, values: [Int]) -> Text {
  "{name} ,{values.map(value => "{value},").join("")}\n"
}

fn numbered_lines(offset: Int, values: [Int]) -> Text {
  List.filled_by(values.size, at => "{offset + at} {values[at]}\n").join("")
}

// Submits these on standard input. Each brings its own line ending, so that one can be left out.
fn submit_lines(lines: [Text]) -> CommandResult { run_command("submit -", input: lines.join("")) }

fn prints(text: Str) -> CommandResult { CommandResult { stdout: "{text}\n" } }

// What's printed when a submission's only news is one candidate that holds from the first term.
fn offers(summary: Str, formula: Str, count: Int) -> CommandResult {
  prints("""
    {summary}

    Fresh candidates (1):
      {formula}
        holds on all {count} overlapping terms, n = 0 to {count - 1}
    """)
}

fn refuses(exit_code: Int, message: Str) -> CommandResult {
  CommandResult { exit_code, stderr: "lookalikes: {message}\n" }
}

table Concurrent | arguments: Str {
  submit_new     | "submit new"
  submit_longer  | "submit longer"
  correct        | "submit corrected"
  bfiles         | "bfiles twice.txt more/odd.txt"
  confirm        | "confirm twice fib"
  dismiss        | "dismiss twice fib"
  remove         | "remove twice"
}

// ## Fresh candidates

test "fresh candidates are reported once" with scenarios {
  with_tool(() => {
    expect run_command("submit new") == prints("""
      Read 2 sequences: 2 added.

      Fresh candidates (2):
        twice(n) = 2 * fib(n + 2)
          holds on all 8 overlapping terms, n = 0 to 7
        squares(n) = odd(0) + ... + odd(n - 1)
          holds on all 7 overlapping terms, n = 1 to 7
      """)
    expect run_command("submit new")
      == prints("Read 2 sequences: 2 unchanged.\n\nNothing to report.")
  })
}

test "the squares' pattern is matched with its double, once" with scenarios {
  with_tool(() => {
    (squares, double) = (line_of("squares", is_square(50)), is_square(50).map(bit => 2 * bit))
    expect submit_lines([squares, line_of("double", double)])
      == offers("Read 2 sequences: 2 added.", "double(n) = 2 * squares(n)", 50)
    expect submit_lines([squares, line_of("double", double[..40])]) == prints("""
      Read 2 sequences: 1 unchanged, 1 shorter.
        double has more terms in the index, which are kept.

      Nothing to report.
      """)
  })
}

test "the squares' pattern is matched with its complement" with scenarios {
  with_tool(() => {
    nonsquares = is_square(50).map(bit => 1 - bit)
    expect submit_lines([line_of("squares", is_square(50)), line_of("nonsquares", nonsquares)])
      == offers("Read 2 sequences: 2 added.", "nonsquares(n) = -squares(n) + 1", 50)
  })
}

test "a sparse copy is matched once it has its 32nd term, and its sixth distance" with scenarios {
  (name, other, pattern, enough) = each<(Text, Text, List<Int>, Size)>(
    ("a", "b", ones_at(32, [0, 1, 3, 6, 10, 15, 21]), 32),
    ("powers", "copy", ones_at(70, [0, 1, 3, 7, 15, 31, 63]), 64),
  )
  with_tool(() => {
    expect submit_lines([line_of(name, pattern), line_of(other, pattern[..enough - 1])])
      == prints("Read 2 sequences: 2 added.\n\nNothing to report.")
    expect submit_lines([line_of(other, pattern[..enough])])
      == offers("Read 1 sequence: 1 extended.", "{other}(n) = {name}(n)", enough)
  })
}

test "evenly spaced ones aren't matched with their multiple" with scenarios {
  with_tool(() => {
    ninths = generate(99, n => Int(n % 9 == 0))
    expect submit_lines([line_of("ninths", ninths), line_of("thrice", ninths.map(bit => 3 * bit))])
      == prints("Read 2 sequences: 2 added.\n\nNothing to report.")
  })
}

// ## Corrections, and matches that break

test "corrections and shorter versions are pointed out" with scenarios {
  with_tool(() => {
    expect submit_lines(["fib 0 1 1\n", "odd 1 3 6\n"]) == prints("""
      Read 2 sequences: 1 corrected, 1 shorter.
        fib has more terms in the index, which are kept.
        odd is corrected, so its new terms replace all the old ones.

      Nothing to report.
      """)
  })
}

test "a match is broken by new terms, restored by a correction and withdrawn by another"
    with scenarios {
  with_tool(() => {
    expect run_command("submit new").exit_code == 0
    expect run_command("submit longer") == prints("""
      Read 1 sequence: 1 extended.

      Broken matches (1):
        twice(n) = 2 * fib(n + 2)
          first disagrees at twice(9) = 177, where the formula gives 178
      """)
    expect submit_lines(["twice 2 4 6 10 16 26 42 68 110 178\n"]) == prints("""
      Read 1 sequence: 1 corrected.
        twice is corrected, so its new terms replace all the old ones.

      Restored by a correction (1):
        twice(n) = 2 * fib(n + 2)
          holds on all 10 overlapping terms, n = 0 to 9
      """)
    expect submit_lines(["fib 1 0 1 2\n"]).stdout.ends_with("""
      Withdrawn, as a correction leaves too little evidence (1):
        fib and twice

      """)
  })
}

test "huge terms are matched, confirmed, broken in their last digit, restored and withdrawn"
    with scenarios {
  zeros = "0".repeat(20)
  big = "big " + primes[1..8].map(prime => "{prime}{zeros}").join(" ")
  (right, wrong) = ("23{zeros}", "23{zeros[1..]}1")
  formula = "big(n) = 1{zeros} * primes(n + 1)"
  scenarios.run(main, autostart: false, () => {
    expect submit_lines([
      "primes +2 03 5 7 11 13 17 19 23 29\n",
      "{big}\n",
      "powers 1 2 4 8 16 32 64 128 255\n",
      "thrice 3 6 12 24 48 96\n",
    ]) == offers("Read 4 sequences: 4 added.", formula, 7)
    expect run_command("confirm primes big") == prints("Confirmed big and primes.")

    expect submit_lines([line_of("primes", primes[..10]), "{big} {wrong}\n"]) == prints("""
      Read 2 sequences: 1 extended, 1 unchanged.

      Broken matches (1):
        {formula}
          first disagrees at big(7) = {wrong}, where the formula gives {right} (was confirmed)
      """)
    expect run_command("confirm primes big")
      == refuses(1, "the match between big and primes is broken, so it can't be confirmed")

    expect submit_lines(["{big} {right}"]) == refuses(
      1,
      "line 1: it would change big, but has no line ending, so it may have been cut short",
    )
    expect submit_lines(["{big} {right}\n"]) == prints("""
      Read 1 sequence: 1 corrected.
        big is corrected, so its new terms replace all the old ones.

      Restored by a correction (1):
        {formula}
          holds on all 8 overlapping terms, n = 0 to 7
      """)
    expect run_command("list") == prints("""
      The index has 4 sequences.

      Confirmed matches (1):
        {formula}
          holds on all 8 overlapping terms, n = 0 to 7
      """)

    expect submit_lines(["primes 1 3 5 7\n"]) == prints("""
      Read 1 sequence: 1 corrected.
        primes is corrected, so its new terms replace all the old ones.

      Withdrawn, as a correction leaves too little evidence (1):
        big and primes
      """)
  })
}

test "a confirmed match that broke earlier isn't replaced without a word" with scenarios {
  with_tool(() => {
    turn = "1 4 2 8 5 7"
    start = "{turn} {turn}"
    expect submit_lines(["a {start}\n", "b {start}\n"]).exit_code == 0
    expect run_command("confirm a b").exit_code == 0
    expect submit_lines(["a {start} 9\n", "b {start} 1\n"]).exit_code == 0
    expect submit_lines(["b {start} {turn} 9\n"]) == prints("""
      Read 1 sequence: 1 extended.

      Fresh candidates (1):
        b(n) = a(n - 6)
          holds on all 13 overlapping terms, n = 6 to 18

      Replaced by a fresh candidate (1):
        b(n) = a(n)
          first disagrees at b(12) = 1, where the formula gives 9 (was confirmed)
      """)
  })
}

// ## Rulings

test "rulings are remembered and listed" with scenarios {
  with_tool(() => {
    expect run_command("submit new").exit_code == 0
    expect submit_lines(["copy 1 3 5 7 9 11\n", "half 1 2 3 5 8 13"]).exit_code == 0
    expect run_command("confirm twice fib") == prints("Confirmed fib and twice.")
    expect run_command("confirm odd copy") == prints("Confirmed copy and odd.")
    expect run_command("dismiss half fib") == prints("Dismissed fib and half.")
    expect run_command("dismiss half twice") == prints("Dismissed half and twice.")
    expect run_command("dismiss odd squares") == prints("Dismissed odd and squares.")
    expect run_command("submit longer").exit_code == 0
    expect run_command("list") == prints("""
      The index has 6 sequences.

      Candidates awaiting a ruling (1):
        copy(n) = squares(n + 1) - squares(n)
          holds on all 6 overlapping terms, n = 0 to 5

      Confirmed matches (1):
        copy(n) = odd(n)
          holds on all 6 overlapping terms, n = 0 to 5

      Broken matches (1):
        twice(n) = 2 * fib(n + 2)
          first disagrees at twice(9) = 177, where the formula gives 178 (was confirmed)

      Dismissed pairs (3):
        fib and half
        half and twice
        odd and squares
      """)
    expect submit_lines(["squares 1 2\n"]).stdout
      .ends_with("Dismissals lifted by a correction (1):\n  odd and squares\n")
  })
}

test "a ruling that makes no sense is refused" with scenarios {
  with_tool(() => {
    expect run_command("{each("confirm", "dismiss")} fib odd")
      == refuses(1, "there's no remembered match between fib and odd")
    expect run_command("submit new").exit_code == 0
    expect run_command("submit longer").exit_code == 0
    expect run_command("confirm fib twice")
      == refuses(1, "the match between fib and twice is broken, so it can't be confirmed")
    expect run_command("dismiss fib twice").exit_code == 0
    expect run_command("confirm fib twice")
      == refuses(1, "fib and twice were dismissed, and stay so unless one is corrected")
    expect run_command("-i typo list") == refuses(2, "\"typo\": no such file or folder")
  })
}

// ## Offsets

test "a new offset is pointed out, and rewords the sequence's matches" with scenarios {
  with_tool(() => {
    expect run_command("submit new").exit_code == 0
    expect run_command("submit longer").exit_code == 0
    expect submit_lines(["odd@1 1 3\n", "twice@-2 2 4 6 10 16 26 42 68 110 177\n"]) == prints("""
      Read 2 sequences: 1 shorter, 1 renumbered.
        odd has more terms in the index, which are kept.
        odd now begins at n = 1, not 0.
        twice now begins at n = -2, not 0.

      Nothing to report.
      """)
    expect run_command("list") == prints("""
      The index has 4 sequences.

      Candidates awaiting a ruling (1):
        squares(n) = odd(1) + ... + odd(n)
          holds on all 7 overlapping terms, n = 1 to 7

      Broken matches (1):
        twice(n) = 2 * fib(n + 4)
          first disagrees at twice(7) = 177, where the formula gives 178
      """)
  })
}

test "the primes and their lookalikes are numbered, extended by b-files and given terms in front"
    with scenarios {
  scenarios.run(main, autostart: false, () => {
    expect submit_lines([
      "A000040@1 ,2,3,5,7,11,13,17,19,23,29,31,37,41,43,\n",
      "A007504 ,0,2,5,10,17,28,41,58,77,100,\n",
      "A031368@1 ,2,5,11,17,23,31,41,\n",
      "twice@-1 ,4,6,10,14,22,26,34,\n",
    ])
      == prints("""
        Read 4 sequences: 4 added.

        Fresh candidates (4):
          A007504(n) = A000040(1) + ... + A000040(n)
            holds on all 9 overlapping terms, n = 1 to 9
          A031368(n) = A000040(2n - 1)
            holds on all 7 overlapping terms, n = 1 to 7
          twice(n) = 2 * A000040(n + 2)
            holds on all 7 overlapping terms, n = -1 to 5
          twice(n) = 2 * (A007504(n + 2) - A007504(n + 1))
            holds on all 7 overlapping terms, n = -1 to 5
        """)

    expect run_command("dismiss twice A007504") == prints("Dismissed A007504 and twice.")

    write_file("b000040.txt", "# The primes\n" + numbered_lines(1, primes[..17]) + "\n")
    write_file("new/b031368.txt", "1\t2\n2\t5\n3\t11\n4\t17\n5\t23\n6\t31\n7\t41\n8\t47\n9\t57\n")
    expect run_command("bfiles b000040.txt new/b031368.txt") == prints("""
      Read 2 sequences: 2 extended.

      Broken matches (1):
        A031368(n) = A000040(2n - 1)
          first disagrees at A031368(9) = 57, where the formula gives 59
      """)

    expect submit_lines([
      "A000040@0 ,1,2,3,5,7,11,\n",
      "A031368@0 ,2,5,11,17,23,31,41,47,57,\n",
      "twice@-2 ,0,4,6,10,\n",
    ])
      == prints("""
        Read 3 sequences: 2 extended, 1 renumbered.
          A000040 now begins at n = 0, not 1.
          A031368 now begins at n = 0, not 1.
          twice now begins at n = -2, not -1.

        Broken matches (1):
          twice(n) = 2 * A000040(n + 2)
            first disagrees at twice(-2) = 0, where the formula gives 2
        """)

    expect run_command("list") == prints("""
      The index has 4 sequences.

      Candidates awaiting a ruling (1):
        A007504(n) = A000040(1) + ... + A000040(n)
          holds on all 9 overlapping terms, n = 1 to 9

      Broken matches (2):
        A031368(n) = A000040(2n + 1)
          first disagrees at A031368(8) = 57, where the formula gives 59
        twice(n) = 2 * A000040(n + 2)
          first disagrees at twice(-2) = 0, where the formula gives 2

      Dismissed pairs (1):
        A007504 and twice
      """)

    expect submit_lines(["A000040@17 ,59,61,67,\n", "A007504@1 ,2,5,10,17,28,41,58,77,101,\n"])
      == prints("""
        Read 2 sequences: 1 extended, 1 corrected.
          A007504 is corrected, so its new terms replace all the old ones.
          A007504 now begins at n = 1, not 0.

        Fresh candidates (1):
          twice(n) = 2 * (A007504(n + 2) - A007504(n + 1))
            holds on all 6 overlapping terms, n = 0 to 5

        Broken matches (1):
          A007504(n) = A000040(1) + ... + A000040(n - 1)
            first disagrees at A007504(2) = 5, where the formula gives 2

        Dismissals lifted by a correction (1):
          A007504 and twice
        """)

    expect submit_lines(["A000040@20 ,71,73,79,\n"]) == refuses(
      1,
      "line 1: this version of A000040 shares no n with the stored one, and begins differently",
    )

    write_file("draft.txt", "1 4\n2 9\n3 25\n")
    write_file("b000045.txt", "0 0\n1 1\n2 1\n4 3\n")
    expect run_command("bfiles draft.txt b000045.txt")
      == refuses(1, "b000045.txt: line 4: expected n = 3")
  })
}

test "a version with no n in common refuses the whole file" with scenarios {
  with_tool(() => {
    before = read_file_bytes("lookalikes.index")
    expect submit_lines(["new 1 2\n", "\n", "odd@8 17 19\n", "fib@1 1 1 2\n"]) == refuses(
      1,
      "line 3: this version of odd shares no n with the stored one, and begins differently",
    )
    expect read_file_bytes("lookalikes.index") == before
  })
}

test "a correction that begins two or more after the stored offset is refused" with scenarios {
  with_dismissed_draft(() => {
    before = read_file_bytes("lookalikes.index")
    reason = "this version of A000040 disagrees with the stored one, and begins later. "
      + "To correct it, send the whole sequence at its stored offset, 1, and renumber it afterwards"
    expect submit_lines([line_of("other", primes[..10]), "A000040@11 ,31,38,41,\n"])
      == refuses(1, "line 2: {reason}")
    write_file("b000040.txt", "3 5\n4 8\n5 11\n")
    expect run_command("bfiles b000040.txt") == refuses(1, "b000040.txt: line 1: {reason}")
    expect read_file_bytes("lookalikes.index") == before

    expect submit_lines(["A000040@2 ,3,5,8,\n"]) == prints("""
      Read 1 sequence: 1 corrected.
        A000040 is corrected, so its new terms replace all the old ones.
        A000040 now begins at n = 2, not 1.

      Dismissals lifted by a correction (1):
        A000040 and draft
      """)
  })
}

test "stored terms that are sent again with no offset change nothing" with scenarios {
  with_term_in_front(() => {
    before = read_file_bytes("lookalikes.index")
    line = line_of("A000040", primes[each(0, 5)..each(8, 12)])
    expect submit_lines([if each(false, true) { line.trim_end() } else { line }]) == prints("""
      Read 1 sequence: 1 shorter.
        A000040 has more terms in the index, which are kept.

      Nothing to report.
      """)
    expect read_file_bytes("lookalikes.index") == before
  })
}

test "stored terms are still a correction with a wrong offset, or with one left out"
    with scenarios {
  with_term_in_front(() => {
    expect submit_lines([line_of("A000040@0", primes[..12])]) == prints("""
      Read 1 sequence: 1 corrected.
        A000040 is corrected, so its new terms replace all the old ones.

      Fresh candidates (1):
        draft(n) = A000040(n - 1)
          holds on all 10 overlapping terms, n = 1 to 10

      Dismissals lifted by a correction (1):
        A000040 and draft
      """)
    expect submit_lines([
      line_of("A000040@1", primes[..11] + [38]),
      line_of("draft", primes[..8] + [29]),
    ])
      == prints("""
        Read 2 sequences: 2 corrected.
          A000040 is corrected, so its new terms replace all the old ones.
          A000040 now begins at n = 1, not 0.
          draft is corrected, so its new terms replace all the old ones.

        Broken matches (1):
          draft(n) = A000040(n)
            first disagrees at draft(9) = 29, where the formula gives 23
        """)
  })
}

// ## Removing a sequence, and sending it again

test "a rejected draft is removed with its matches, and sent again" with scenarios {
  scenarios.run(main, autostart: false, () => {
    expect submit_lines([
      "draft@1 ,4,6,10,14,22,26,34,38,\n",
      "A001748@1 ,6,9,15,21,33,39,51,57,69,87,\n",
      "A000040@1 ,2,3,5,7,11,13,17,19,\n",
      "A000796@1 ,3,1,4,1,5,9,2,6,5,3,\n",
    ])
      == prints("""
        Read 4 sequences: 4 added.

        Fresh candidates (3):
          A001748(n) = 3 * draft(n) / 2
            holds on all 8 overlapping terms, n = 1 to 8
          A000040(n) = draft(n) / 2
            holds on all 8 overlapping terms, n = 1 to 8
          A000040(n) = A001748(n) / 3
            holds on all 8 overlapping terms, n = 1 to 8
        """)
    expect run_command("confirm draft A000040") == prints("Confirmed A000040 and draft.")
    expect submit_lines(["draft ,4,6,10,14,22,26,34,38,47,\n"]) == prints("""
      Read 1 sequence: 1 extended.

      Broken matches (1):
        A001748(n) = 3 * draft(n) / 2
          first disagrees at A001748(9) = 69, where the formula gives 141/2
      """)

    expect run_command("remove draft") == prints("""
      Removed draft.

      Matches removed with it (2):
        A000040 and draft
        A001748 and draft
      """)
    expect run_command("list") == prints("""
      The index has 3 sequences.

      Candidates awaiting a ruling (1):
        A000040(n) = A001748(n) / 3
          holds on all 8 overlapping terms, n = 1 to 8
      """)
    expect run_command("remove draft") == refuses(1, "the index has no sequence named draft")

    expect submit_lines(["draft ,4,6,10,14,22,26,34,\n"]) == prints("""
      Read 1 sequence: 1 added.

      Fresh candidates (2):
        draft(n) = 2 * A001748(n + 1) / 3
          holds on all 7 overlapping terms, n = 0 to 6
        draft(n) = 2 * A000040(n + 1)
          holds on all 7 overlapping terms, n = 0 to 6
      """)
    expect run_command("remove A000796") == prints("Removed A000796.")
  })
}

test "removed matches are in ASCII order of the other name" with scenarios {
  with_tool(() => {
    names = ["z", "m", "a9", "m.1", "Z", "a10", "m-1"]
    expect submit_lines(names.map(name => line_of(name, primes))).exit_code == 0
    expect run_command("remove m") == prints("""
      Removed m.

      Matches removed with it (6):
        Z and m
        a10 and m
        a9 and m
        m and m-1
        m and m.1
        m and z
      """)
  })
}

test "removing an unknown name changes nothing, and makes no index" with scenarios {
  with_tool(() => {
    file = each("lookalikes.index", "missing")
    before = read_file_bytes(file)
    expect run_command("-i {file} remove Fib") == refuses(1, "the index has no sequence named Fib")
    expect run_command(each("remove", "remove fib odd")).exit_code == 2
    expect read_file_bytes(file) == before
  })
}

test "a removed sequence isn't mentioned and can't be ruled on, whatever its ruling was"
    with scenarios {
  with_tool(() => {
    expect submit_lines(["twice 2 4 6 10 16 26\n"]).exit_code == 0
    expect run_command("{each("confirm", "dismiss")} fib twice").exit_code == 0
    (gone, left) = each(("twice", "fib"), ("fib", "twice"))
    expect run_command("remove {gone}").exit_code == 0

    expect run_command("list") == prints("The index has 2 sequences.")
    for ruling in ["confirm", "dismiss"] {
      expect run_command("{ruling} fib twice")
        == refuses(1, "there's no remembered match between fib and twice")
    }

    expect submit_lines(["{left} 3 6 9 15 24 39\n"]) == prints("""
      Read 1 sequence: 1 corrected.
        {left} is corrected, so its new terms replace all the old ones.

      Nothing to report.
      """)
  })
}

test "a dismissed pair stays dismissed when its draft is removed and sent again" with scenarios {
  with_tool(() => {
    expect submit_lines(["twice 2 4 6 10 16 26\n"]).exit_code == 0
    expect run_command("dismiss fib twice").exit_code == 0
    expect run_command("remove twice") == prints("Removed twice.")

    write_file("twice.txt", numbered_lines(3, [2, 4, 6, 10, 16, 26]))
    answer = if each(false, true) {
      run_command("bfiles twice.txt")
    } else {
      submit_lines(["twice 2 4 6 10 16 26 42\n"])
    }

    expect answer == prints("Read 1 sequence: 1 added.\n\nNothing to report.")
    expect run_command("list")
      == prints("The index has 3 sequences.\n\nDismissed pairs (1):\n  fib and twice")
  })
}

test "a removed sequence's terms that come back with no offset lift no dismissal" with scenarios {
  with_term_in_front(() => {
    expect run_command("remove A000040") == prints("Removed A000040.")
    line = line_of("A000040", primes[each(0, 2)..12])
    expect submit_lines([if each(false, true) { line.trim_end() } else { line }])
      == prints("Read 1 sequence: 1 added.\n\nNothing to report.")
    expect run_command("list").stdout.ends_with("Dismissed pairs (1):\n  A000040 and draft\n")
  })
}

// ## Bad input

test "bad input changes nothing" with scenarios {
  with_tool(() => {
    before = read_file_bytes("lookalikes.index")
    expect submit_lines(["a 1 2\n", "b 1 x\n"])
      == refuses(1, "line 2: term 1, counting from 0, isn't an integer")
    expect run_command("submit missing") == refuses(2, "\"missing\": no such file or folder")
    expect read_file_bytes("lookalikes.index") == before
  })
}

test "one bad b-file refuses them all" with scenarios {
  (file, text, exit_code, message) = each<(Text, Text, Int, Text)>(
    ("b7.txt", "1 2\n3 4\n", 1, "b7.txt: line 2: expected n = 2"),
    ("b7.txt", "# Soon\n", 1, "b7.txt: the sequence has no terms"),
    ("odd.txt", "0 1\n", 1, "odd.txt: an earlier file is for odd too"),
    (
      "fib.txt",
      "# fib\n12 144\n13 233\n",
      1,
      "fib.txt: line 2: this version of fib shares no n with the stored one, and begins differently",
    ),
    (
      "fib.txt",
      "11 89\n12 14",
      1,
      "fib.txt: line 2: it would change fib, but has no line ending, so it may have been cut short",
    ),
    (
      "7.txt",
      "1 2\n",
      2,
      "7.txt: expected a file such as b000045.txt, or a sequence's name and then .txt",
    ),
  )
  with_tool(() => {
    before = read_file_bytes("lookalikes.index")
    write_file(file, text)
    expect run_command("bfiles more/odd.txt {file} twice.txt") == refuses(exit_code, message)
    expect read_file_bytes("lookalikes.index") == before
  })
}

test "bfiles needs files that it can name and read" with scenarios {
  with_tool(() => {
    write_file("bad.txt", "x\n")
    expect run_command(each("bfiles", "bfiles -", "bfiles bad.txt new")).exit_code == 2
    expect run_command("bfiles twice.txt b1.txt")
      == refuses(2, "\"b1.txt\": no such file or folder")
  })
}

test "a stored sequence's refusal comes before that of a removed one in an earlier b-file"
    with scenarios {
  with_tool(() => {
    expect submit_lines(["twice 2 4 6 10 16 26\n"]).exit_code == 0
    expect run_command("dismiss fib twice").exit_code == 0
    expect run_command("remove twice").exit_code == 0

    write_file("twice.txt", "0 2\n1 5")
    write_file("odd.txt", "8 17\n")
    expect run_command("bfiles twice.txt odd.txt") == refuses(
      1,
      "odd.txt: line 1: this version of odd shares no n with the stored one, and begins differently",
    )
  })
}

// ## Input that's cut short

test "input that stops in the middle of a term isn't taken for a correction" with scenarios {
  with_tool(() => {
    expect run_command("submit new").exit_code == 0
    expect run_command("dismiss fib twice").exit_code == 0
    expect submit_lines(["odd 1 3 5\n", "fib ,0,1,1,2,3,5,8,1"]) == refuses(
      1,
      "line 2: it would change fib, but has no line ending, so it may have been cut short",
    )
    expect run_command("submit old")
      == prints("Read 2 sequences: 2 unchanged.\n\nNothing to report.")
  })
}

test "wherever a stored sequence's line is cut, the index stays as it was" with scenarios {
  // Whole, these would leave it unchanged, extend it, correct it, renumber it and add to either
  // end.
  line = each(
    "twice ,2,4,6,10,16,26,",
    "twice: 2, 4, 6, 10, 16, 26, 42",
    "twice 2 -4 6 10 16 26",
    "twice@10 2 4 6 10 16 26",
    "twice@-1 2 2 4",
    "twice@5 26 42",
  )
  with_tool(() => {
    expect submit_lines(["twice 2 4 6 10 16 26\n"]).exit_code == 0
    expect run_command("{each("confirm", "dismiss")} fib twice").exit_code == 0
    before = read_file_bytes("lookalikes.index")
    for end in 0..line.size {
      _ = submit_lines([line[..end]])
      expect read_file_bytes("lookalikes.index") == before
    }

    expect submit_lines([line + each("\n", "\r\n", "\n# The end")]).exit_code == 0
  })
}

test "a later stretch that changes nothing needs no line ending" with scenarios {
  with_tool(() => {
    expect submit_lines(["odd@2 5 7"]) == prints("""
      Read 1 sequence: 1 shorter.
        odd has more terms in the index, which are kept.

      Nothing to report.
      """)
  })
}

test "a b-file that changes no stored sequence needs no line ending" with scenarios {
  with_tool(() => {
    write_file("fib.txt", "0 0\n1 1")
    write_file("b7.txt", "1 2")
    expect run_command("bfiles fib.txt b7.txt").stdout
      .starts_with("Read 2 sequences: 1 added, 1 shorter.\n")
  })
}

test "wherever a removed sequence's line is cut, its dismissal stays" with scenarios {
  line = "twice@1 ,2,4,6,10,16,26,"
  with_tool(() => {
    expect submit_lines([line]).exit_code == 0
    expect run_command("dismiss fib twice").exit_code == 0
    for end in 0..=line.size {
      expect run_command("remove twice") == prints("Removed twice.")
      _ = submit_lines([line[..end]])
      expect submit_lines(["{line}\n"]).stdout.ends_with("Nothing to report.\n")
    }
  })
}

test "a removed sequence needs a line ending only to lift a dismissal" with scenarios {
  with_tool(() => {
    (ruling, last) = (each("confirm", "dismiss"), each(26, 2))
    expect submit_lines(["twice 2 4 6 10 16 26\n"]).exit_code == 0
    expect run_command("{ruling} fib twice").exit_code == 0
    expect run_command("remove twice").exit_code == 0

    write_file("twice.txt", numbered_lines(0, [2, 4, 6, 10, 16, last]).trim_end())
    answer = run_command("bfiles twice.txt")
    if ruling == "dismiss" and last == 2 {
      expect answer == refuses(
        1,
        "twice.txt: line 6: it would change twice, but has no line ending, "
          + "so it may have been cut short",
      )
    } else {
      expect answer.stdout.starts_with("Read 1 sequence: 1 added.\n")
    }
  })
}

// ## Indexes that older releases saved

test "an index that the first release saved still reads" with scenarios {
  with_tool(() => {
    write_file("lookalikes.index", first_release)
    expect run_command("list") == prints("""
      The index has 5 sequences.

      Candidates awaiting a ruling (1):
        copy(n) = -(squares(n + 1) - squares(n))
          holds on all 6 overlapping terms, n = 0 to 5

      Confirmed matches (1):
        squares(n) = -(odd(0) + ... + odd(n - 1))
          holds on all 7 overlapping terms, n = 1 to 7

      Broken matches (1):
        twice(n) = 2 * fib(n + 2)
          first disagrees at twice(8) = 111, where the formula gives 110 (was confirmed)

      Dismissed pairs (1):
        copy and odd
      """)
  })
}

test "a draft that's removed from an old index and comes back corrected lifts its dismissal"
    with scenarios {
  with_tool(() => {
    write_file("lookalikes.index", first_release)
    expect run_command("remove squares").exit_code == 0
    expect run_command("remove copy") == prints("Removed copy.")
    expect submit_lines(["copy 1 4\n"]) == prints("""
      Read 1 sequence: 1 added.

      Dismissals lifted by a correction (1):
        copy and odd
      """)
  })
}

test "resubmitting either sequence finds a pair that an older release missed, once" with scenarios {
  name = each("squares", "copy")
  (count, summary) = each<(Size, Text)>(
    (50, "Read 1 sequence: 1 unchanged."),
    (3, "Read 1 sequence: 1 shorter.\n  {name} has more terms in the index, which are kept."),
  )
  with_tool(() => {
    write_file("lookalikes.index", before_sparse_patterns)
    expect run_command("submit old") == prints("Read 2 sequences: 2 added.\n\nNothing to report.")
    line = line_of(name, is_square(count))
    expect submit_lines([line]) == offers(summary, "copy(n) = squares(n)", 50)
    expect submit_lines([line]) == prints("{summary}\n\nNothing to report.")
    expect run_command("dismiss copy squares") == prints("Dismissed copy and squares.")
    expect submit_lines([line]) == prints("{summary}\n\nNothing to report.")
  })
}

test "two resubmissions at once act as if one ran after the other" with scenarios {
  with_tool(() => {
    write_file("lookalikes.index", before_sparse_patterns)
    for name in ["squares", "copy"] { write_file(name, line_of(name, is_square(50))) }
    check_concurrent("submit squares", "submit copy")
  })
}

// ## The index file, other runs and failures

test "another index is separate" with scenarios {
  with_tool(() => {
    expect run_command("--index other submit new")
      == prints("Read 2 sequences: 2 added.\n\nNothing to report.")
  })
}

test "a damaged index is refused, and left as it is" (position: u8, is_cut: Bool) with scenarios {
  with_tool(() => {
    var damaged = read_file_bytes("lookalikes.index") else panic("the index was saved")
    at = Int(position) % damaged.size
    if is_cut { damaged.truncate(at) } else { damaged[at] ^= 1 }
    write_file("lookalikes.index", damaged)
    expect run_command("submit new") == refuses(2, "the index file is damaged, or isn't an index")
    expect read_file_bytes("lookalikes.index") == damaged
  })
}

test "two commands at once act as if one ran after the other" (
  first: Concurrent,
  second: Concurrent,
) with scenarios {
  with_tool(() => {
    expect submit_lines(["twice 2 4 6 10 16 26"]).exit_code == 0
    check_concurrent(first.arguments, second.arguments)
  })
}

test "whatever fails, the index is the old one or the new one" with scenarios {
  with_tool(() => {
    check_all_or_nothing("submit new")
    expect run_command("submit new").exit_code == 0
    check_all_or_nothing("confirm twice fib")
    check_all_or_nothing("dismiss twice fib")
    expect run_command("dismiss twice fib").exit_code == 0
    check_all_or_nothing("remove twice")
    check_all_or_nothing("submit corrected")
    check_all_or_nothing("bfiles twice.txt more/odd.txt")
  })
}

test "a reader that goes away ends the tool with 141" with scenarios {
  with_tool(() => {
    process = start_command("submit new")
    process.close_output()
    expect process.wait_for_exit(1m) == 141
  })
}
