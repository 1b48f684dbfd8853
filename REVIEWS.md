# Reviews

## 2027-01-08, at 5f594ab
One bug, of speed. I found no false formula, missed match or fault in `remove`.

### What I tried
- About 850 random histories of 40 commands, against a Python model of my own that reads each printed
  formula back. They had every disguise, offsets, terms at either end, corrections, rulings, removals
  and returns, cycles, sparse patterns, and terms near 2^63 and the search's prime. All agreed.
- An index that's cut short, empty, linked or from an older release, 40 editors at once, a report to a
  full disk, the program's own output as input, odd names, 15-digit offsets and input that's cut short.
- B-files of up to 1,000,000 terms, terms of 600,000 digits, and large families of related sequences.

### Bug: near misses of geometric b-files take minutes
The index has b-files for k * 2^n, whose terms have up to 905 digits. The submission is 109 KB: 500
lines of 33 terms, which begin 1, 2, 4, ... and part from the powers of 2 after 16 terms.

    python3 - <<'END'
    import random
    random.seed(1)
    for k in range(1, 101):
        open(f"g{k}.txt", "w").writelines(f"{n} {k * 2**n}\n" for n in range(3000))
    for file, r in ("near", 2), ("unrelated", 3):
        with open(file, "w") as out:
            for i in range(500):
                terms = (r**n + (n > 15) * random.randint(1, 999) for n in range(33))
                print(f"{file}{i}", *terms, file=out)
    END
    ./lookalikes bfiles g*.txt      # 71 s, for 4,950 candidates
    ./lookalikes submit unrelated   # 0.6 s
    ./lookalikes submit near        # 174 s

- **Right:** "Nothing to report" in about a second. README.md says that pairs that only share a
  geometric progression take "about a second for a million", and these are 50,000.
- **Seen:** that answer after 174 s on four cores (686 s of CPU), all of it in the locked update that
  other editors wait for. With 30 such b-files it takes 45 s, and 50 s more to resubmit the same lines
  unchanged. If those 30 have 1,000 terms it takes 3.7 s, and with 33 terms 0.1 s.

### For the owner to decide
Each of these follows README.md or NOTES.md, so I don't count it as a bug, but each could hurt an
editor. I saw them all. P stands for `2,3,5,7,11,13,17,19,23,29`, and each line is its own submission.

1. **Should an old line undo a term that was added in front?** Send `A P` and `d P`, dismiss them, and
   send `A@-1 1,P`. Sending the very same `A P` again is now a correction. It drops the 1, numbers the
   rest from -1, lifts the dismissal and offers the pair again. That follows from "giving none means
   the stored offset", but goes against the words of rule 8. README.md's advice to submit the whole
   encyclopedia again would do this, if that file is older than the added term.
2. **Should a correction in a later stretch drop all the earlier terms?** After `A@1 P,31,37`, the line
   `A@11 31,38,41` leaves A with three terms. The summary says so, but there's no undoing it. A
   confirmed `d(n) = A(n)` is then reported broken as `d(n) = A(n + 10)`.
3. **Should adding a term in front and correcting another cost a true match its confirmation?** Send
   `A@1 P,32` and `d@1 P`, confirm `d(n) = A(n)`, and send `A@0 1,P,31`. That formula still holds, but
   comes back unconfirmed. `d(n) = A(n - 1)`, which nobody saw, is shown broken as "(was confirmed)".
   If that report is lost, `list` shows no sign of the ruling.
4. **Should a returning draft be told of its dismissals?** This is NOTES.md's open question. Send `A P`
   and `d P`, dismiss them, remove d, and send `d P`. An exact duplicate gets "1 added" and "Nothing to
   report". The pair also stays hidden after a real correction in two cases: `d@20 P,32` comes back as
   `d P,31`, or `d P,32` comes back as `d P` and is then extended to `d P,31`.
5. **Should a correction outside the overlap withdraw a confirmed match?** Confirm
   `A 1,2,4,8,16,32,64,128` with `d 3,6,12,24,48,96`. Extending A by 255 keeps the match. Correcting
   that 255 to 254 withdraws it, though the evidence is no weaker than before.
6. **Should these inputs be refused?** In the first two, a lookalike is missed with no warning.
   - `g: 1, 2, 6, 24, 120, 720, 5,040, 40,320` is read as ten terms, and isn't matched with the
     factorials.
   - A new `d P` that's cut before its last digit is stored as it came, and isn't matched with `A P`.
   - A file that begins with a `#` line, and ends its lines with a carriage return alone, gives "Read 0
     sequences" and exit 0.

## 2027-01-08, at dadfd6f
A second review of the same code, where the first didn't look. Two more bugs, both of speed. I found no
false formula, and no missed match that README.md's tests would pass.

### What I tried
- 100 sets of 40 disguised classics, such as recurrences, digit sums, Thue-Morse and ruler sequences,
  against a brute-force search written from README.md. Each set went in as one file, a line at a time
  and as b-files, in different orders. All 3,235 pairs agreed, and every printed formula read back.
- 150 removals that were sent a kill at a random moment, an index that's replaced during a submission,
  a save that hits a file size limit, hard and dangling links, odd arguments and odd b-files.
- 20,000 b-files in one run, an index of 2.3 GB, and long b-files that have many short relatives.

### Bug 1: correcting one term of a long b-file takes minutes if it has many short relatives
The index has 500 lines of 40 terms, for 2n, 3n and so on, and a 7 MB b-file of the natural numbers.
That file gains a mistyped last term, which is then corrected.

    for k in $(seq 2 501); do echo "m$k@1" $(seq $k $k $((40 * k))); done > multiples
    seq 500000 | sed 's/.*/& &/' > b000027.txt
    ./lookalikes submit multiples     # 2 s, for 124,750 candidates
    ./lookalikes bfiles b000027.txt   # 15 s, for 500 candidates
    echo '500001 500002' >> b000027.txt
    ./lookalikes bfiles b000027.txt   # 15 s
    sed -i '$s/.*/500001 500001/' b000027.txt
    ./lookalikes bfiles b000027.txt   # 134 s

- **Right:** "1 corrected" and "Nothing to report" in a few seconds. The 500 overlaps have 20,000 terms
  in all, and without the multiples each of those `bfiles` runs takes 0.4 s.
- **Seen:** that answer after 134 s. Another editor's `confirm m2 m3` waited 133 s for it, and was told
  to "end the run that has" the lock.
- Smaller b-files show it too. Correcting the last term takes 37 s of CPU for 100,000 primes with 500
  short multiples, and 66 s for 10,000 Fibonacci numbers with 300. Either file alone is read in 0.1 s.

### Bug 2: a 40-term draft takes 89 s and 3 GB if it sums a sequence that has one huge term
The stored sequence is 230 KB, and is like a continued fraction: small terms, and one of 30,000 digits.
The draft has its first 40 running totals, and stops before the huge term.

    python3 - <<'END'
    import itertools, random
    random.seed(1)
    small = [random.randint(1, 9) for _ in range(100_000)]
    print("cf", *small[:50], "7" * 30_000, *small[50:], file=open("cf", "w"))
    print("copy", *small[:40], file=open("copy", "w"))
    print("sums", *itertools.accumulate(small[:40]), file=open("sums", "w"))
    END
    ./lookalikes submit cf     # 0.2 s, 30 MB
    ./lookalikes submit copy   # 0.2 s, 36 MB
    ./lookalikes submit sums   # 89 s, 3,158 MB

- **Right:** `sums(n) = cf(0) + ... + cf(n)`, about as cheaply as `copy`. README.md says that huge terms
  don't slow the search. Its exception is for one that's later canceled, and this one never is.
- **Seen:** that answer after 89 s, with 3 GB of memory. A real case takes 14 s and 408 MB: 1,700 terms
  of the continued fraction of Champernowne's constant, and a draft of their first 18 totals.
- The memory can go with no match at all. One line of that huge term, 100,000 small ones, and then
  10^19 and -10^19 takes 3 GB, and 29 MB without the last two.

### For the owner to decide
These follow README.md, so I don't count them as bugs. I saw them all. P is as in the first review.

7. **Should a long pattern that never cycles count as varied?** Two identical copies of 10,000 terms of
   the Fibonacci word get "Nothing to report". So do floor(n * phi) and floor(n * phi) - 1, with 1,000
   different terms each. The word, and the differences of those two, have only 9 blocks of 8 terms,
   so no number of terms would do. The same goes for floor(n * x) plus a constant, for any irrational x.
8. **Should an offset that nobody gave be held against a true one?** The `stripped` file has no offsets,
   so a sequence that really begins at 1 is stored at 0. After `A P`, the true line `A@9 23,29,31` is a
   correction that drops the first eight primes. Sent in its place, `A@0 1,P` only adds a term in front,
   but it lifts A's dismissals and breaks a confirmed match. The report says so, but there's no undoing it.
9. **Should a next term that equals the first renumber the sequence?** After `A@1 3,1,4,1,5,9,2,6,5`,
   the line `A@10 3` moves A to n = 10 and adds no term. That's row 1 of the table of offsets, but
   NOTES.md says that a stretch that begins just after the last stored term is refused.
