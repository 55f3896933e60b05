# Reviews

## 2027-01-07, of 821de8f
Two bugs. No report's bounds were ever wrong, and no kill lost a sale that had been printed.

### Bug 1: reports that wait slow down every lane, from a second to four minutes
One basket is abandoned, and a dashboard goes on asking about its item, under a new name each time.
The lanes never touch that item.

    awk 'BEGIN { print "gone add gum 1 99"
      for (i = 0; i < 1000000; i++) {
        if (i % 100 == 0) { r = "r" i; print r, "report cents 0 gum"; print r, "finish" }
        print "lane" i % 12, "add item" i % 5000, 1, 5
        if (i % 11 == 0) print "lane" i % 12, "commit"
      } }' > day
    time tmp/main run data day > out

- **Right:** a few seconds. SPEC.md wants totals "without stalling the lanes", no lane waits here, and
  only 110,921 lines are printed. The same day takes 1.4 s without its first line, and 1.4 s if every
  report is called `r`.
- **Seen:** 240 s, all of it computing. With reports on the whole store, 1,000 of them took 12 s and
  10,000 took 187 s. That many is about one every nine seconds for a day.

### Bug 2: joining scripts that have a byte-order mark leaves a scan out of its sale
Some Windows editors begin each file with that mark. Each file works alone, but not after another.

    printf '\357\273\277ann add milk 2 129\nann add tea 1 250\nann commit\n' > day
    cat day day | tmp/main run data

- **Right:** two sales of 508 cents, as two runs of `day` give. Or else a mistake at line 4, since
  NOTES.md says that a name is printable, and U+FEFF prints nothing.
- **Seen:** exit 0, and `show` has 758 cents and not 1016. The last line's name begins with the unseen
  mark, so it reads as if ann had rolled back:

      ann commits sale 1: units 3, cents 508
      ann commits sale 2: units 1, cents 250
      ann rolls back

### For the owner to decide
Each of these follows README.md or NOTES.md, and could still hurt a user.

1. **A slip in a question gets an exact 0, and no warning.** After `a add milk 1 100` and `a commit`,
   each of these answers `between 0 and 0`: `r report cents 0 milk, tea`, `r report cents 1 000`, and
   `r report cents 0 milk` with a no-break space after it. So does a report on a misspelled STORE,
   which `run` creates without a word.
2. **Sales can be taken for comments.** `#1 add milk 1 100` and `#1 commit`, for a lane called `#1`, sell
   nothing, and exit 0. So does a script whose lines end in just CR, if it begins with a comment.
3. **Exact reports on busy lanes can fill a disk.** Take bug 1's script without its first line, and
   without `gum` in the reports. They pile up, and each prints a line whenever it has to wait again.
   I stopped it after 12 GB of output, from a script of about 25 MB.
4. **A report on each item takes time by the square of the items.** With 50,000 items, that's 22 s.
5. **A store that was cut short opens with fewer sales.** With its log cut in half, a store of 300,000
   sales showed 261,292, and `show` gave no warning. `run` warns, but goes on from there.
6. **An `allow` that tightens can be refused, or be overspent.** The first is NOTES.md's open question.
   A script that doesn't look for the `can't allow` line gets wider bounds than it last asked for, and
   exit 0. For the second, `a add m 2 100`, `r report cents 400`, `r read 1`, `a void m 2 100`,
   `r allow 300` and `r finish` answer `charged 400 of 300`.
7. **A lane's next basket takes over its place at an `allow`.** Say that two baskets of `a` are queued,
   `b` waits behind the first, and each `allow` makes room for one basket. Then both of `a`'s go before
   `b`, which began to wait before the second did. NOTES.md only says that a basket keeps its own place.

### What I tried
- 20,000 random pairs of runs on one store, with every kind of step, against a checker that I wrote
  from the rules. It checked each sale, each answer's bounds and allowance, that everyone is answered,
  that nobody goes on waiting for a report after a huge `allow`, and `show`.
- 100 kills of the built program in a run of 300,000 sales with refunds and checkpoints, a third of
  them just after a `show`. Every sale that had been printed or shown was kept, and was whole.
- A store that's removed, moved, replaced, overwritten or cut short during a run, or reaches a limit on
  file size. The run exits 3, and prints no sale that it didn't save. A second run is refused.
- Each file lost or cut, after a normal end and after a kill. A wrong bit in each byte of a small log,
  after five ways of ending. Only item 5 gave a wrong total.
- Links to the store and to its files, pipes as scripts, `show` piped into `run`, a full output, odd
  numbers and odd text.
- A basket of two million items (6 s, 1.4 GB), and a million sales let through by one `allow` (1.2 s).

I didn't try a power cut or a failing sync, and so not the exception in rule 5 of NOTES.md.
