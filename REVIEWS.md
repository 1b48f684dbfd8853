# Reviews

## 2027-01-08, at 5f594ab
One bug, of speed. I found no false formula, missed match or fault in `remove`.

### What I tried
- About 850 random histories of 40 commands, against a Python model of my own that reads each printed
  formula back. They had every disguise, offsets, terms at either end, corrections, rulings, removals
  and returns, cycles, sparse patterns, and terms near 2^63 and the search's prime. All agreed.
- An index that's cut short, empty, linked or from an older release, 40 editors at once, a report to a
  full disk, the program's own output as input, odd names, 15-digit offsets and input that's cut short.
- B-files of up to 1,000,000 terms, terms of 600,000 digits, and large families of related sequences.

### Bug: near misses of geometric b-files take minutes
The index has b-files for k * 2^n, whose terms have up to 905 digits. The submission is 109 KB: 500
lines of 33 terms, which begin 1, 2, 4, ... and part from the powers of 2 after 16 terms.

    python3 - <<'END'
    import random
    random.seed(1)
    for k in range(1, 101):
        open(f"g{k}.txt", "w").writelines(f"{n} {k * 2**n}\n" for n in range(3000))
    for file, r in ("near", 2), ("unrelated", 3):
        with open(file, "w") as out:
            for i in range(500):
                terms = (r**n + (n > 15) * random.randint(1, 999) for n in range(33))
                print(f"{file}{i}", *terms, file=out)
    END
    ./lookalikes bfiles g*.txt      # 71 s, for 4,950 candidates
    ./lookalikes submit unrelated   # 0.6 s
    ./lookalikes submit near        # 174 s

- **Right:** "Nothing to report" in about a second. README.md says that pairs that only share a
  geometric progression take "about a second for a million", and these are 50,000.
- **Seen:** that answer after 174 s on four cores (686 s of CPU), all of it in the locked update that
  other editors wait for. With 30 such b-files it takes 45 s, and 50 s more to resubmit the same lines
  unchanged. If those 30 have 1,000 terms it takes 3.7 s, and with 33 terms 0.1 s.

### For the owner to decide
Each of these follows README.md or NOTES.md, so I don't count it as a bug, but each could hurt an
editor. I saw them all. P stands for `2,3,5,7,11,13,17,19,23,29`, and each line is its own submission.

1. **Should an old line undo a term that was added in front?** Send `A P` and `d P`, dismiss them, and
   send `A@-1 1,P`. Sending the very same `A P` again is now a correction. It drops the 1, numbers the
   rest from -1, lifts the dismissal and offers the pair again. That follows from "giving none means
   the stored offset", but goes against the words of rule 8. README.md's advice to submit the whole
   encyclopedia again would do this, if that file is older than the added term.
2. **Should a correction in a later stretch drop all the earlier terms?** After `A@1 P,31,37`, the line
   `A@11 31,38,41` leaves A with three terms. The summary says so, but there's no undoing it. A
   confirmed `d(n) = A(n)` is then reported broken as `d(n) = A(n + 10)`.
3. **Should adding a term in front and correcting another cost a true match its confirmation?** Send
   `A@1 P,32` and `d@1 P`, confirm `d(n) = A(n)`, and send `A@0 1,P,31`. That formula still holds, but
   comes back unconfirmed. `d(n) = A(n - 1)`, which nobody saw, is shown broken as "(was confirmed)".
   If that report is lost, `list` shows no sign of the ruling.
4. **Should a returning draft be told of its dismissals?** This is NOTES.md's open question. Send `A P`
   and `d P`, dismiss them, remove d, and send `d P`. An exact duplicate gets "1 added" and "Nothing to
   report". The pair also stays hidden after a real correction in two cases: `d@20 P,32` comes back as
   `d P,31`, or `d P,32` comes back as `d P` and is then extended to `d P,31`.
5. **Should a correction outside the overlap withdraw a confirmed match?** Confirm
   `A 1,2,4,8,16,32,64,128` with `d 3,6,12,24,48,96`. Extending A by 255 keeps the match. Correcting
   that 255 to 254 withdraws it, though the evidence is no weaker than before.
6. **Should these inputs be refused?** In the first two, a lookalike is missed with no warning.
   - `g: 1, 2, 6, 24, 120, 720, 5,040, 40,320` is read as ten terms, and isn't matched with the
     factorials.
   - A new `d P` that's cut before its last digit is stored as it came, and isn't matched with `A P`.
   - A file that begins with a `#` line, and ends its lines with a carriage return alone, gives "Read 0
     sequences" and exit 0.
