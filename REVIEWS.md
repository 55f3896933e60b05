# Reviews

## 2027-01-07, a second look, of 5d39b01
One new bug. The code hasn't changed since the review below, so its two bugs still stand. No failing
sync or simulated power cut lost a sale that had been printed.

### Bug 3: one waiting report slows a store with many old items, from a second to minutes
The store once sold 100,000 items that it no longer sells. Then 12 lanes have a day of a million
scans, with just one report, which allows $50. No basket is abandoned, unlike in bug 1.

    awk 'BEGIN { for (i = 0; i < 100000; i++) print "past add old" i, 1, 250
      print "past commit" }' | tmp/main run data
    awk 'BEGIN { for (i = 0; i < 1000000; i++) {
        if (i == 1000) print "r report cents 5000\nr finish"
        print "lane" i % 12, "add item" (x = (x * 75 + 74) % 65537) % 5000, 1, 250
        if (i % 11 == 0) print "lane" i % 12, "commit"
      } }' > day
    time tmp/main run data day > out

- **Right:** a few seconds. SPEC.md wants totals "without stalling the lanes". NOTES.md lets this report
  wait all day, but so that lanes come first, and no lane waits here. The day takes 0.7 s without the
  report. With it, it takes 3.4 s on an empty store, and 3.5 s on a store just as large that met the
  day's 5,000 items before the old ones.
- **Seen:** 161 s, all of it computing. The answer is right, and it prints 748,207 lines, just as on the
  empty store. Of those, 321,072 say that `r` starts over. With 50,000 old items it took 79 s. A looser
  report can be worse: one that allows $100 took 352 s.

### For the owner to decide
These go on from the seven below.

8. **Damage at the very end of a log loses printed sales, though there was no crash.** I ran 100,000
   sales to a normal end, and filled the last 512-byte sector that `sales.0` uses with 0xFF. `show` then
   gave 99,091 sales, with exit 0 and no warning. `run` warned, and went on without the other 909.
   NOTES.md says that a damaged store is refused, except "after a crash". I didn't count this as a bug,
   since it also lets a log that has lost its end open.
9. **A basket that has been told to abort can still get a good refund refused.** README.md says to undo
   a wrong refund by an abort, but that queues behind a waiting step, and a refusal is final. Here `x`
   refunds at a wrong price, and `y` does it again properly. `y` is refused and commits an empty sale,
   `x` then rolls back, and the milk is never refunded:

       a add milk 1 100
       a add tea 1 250
       a commit
       x refund milk 1 10
       r report cents 0 tea
       r read 1
       x add tea 1 250
       x abort
       y refund milk 1 100
       y commit
       r finish

One correction to case 1 below: `run` does say, on standard error, that it has created a new store.

### What I tried
- 3,948 runs of the built program, in which `strace` made a sync, write, truncation, read, open or
  stat fail, or killed the run at one. Each such call failed once, twice, or from then on, on a new
  store, across a checkpoint, and during a recovery, all with refunds. Every printed sale was kept
  whole, none that "weren't saved" turned up, and the next run opened the store.
- 816 power cuts, simulated by dropping unsynced pages from the writes of a traced run, across a
  checkpoint and a recovery. None lost a printed sale.
- Holes of 512 bytes to 4 MB in a log, swapped blocks, a doubled log, changed line endings, and cuts
  and wrong bits in a checkpoint or a recovered log. Only cases 5 and 8 gave a wrong total.
- 869 `show`s during runs of 12 million scans, on up to 500,000 items. Each total matched its count of
  sales, and none gave up.
- A store written by the program from before refunds. It opens and can be refunded, and the old program
  then refuses it. And 20,000 random scripts print just what they did before there was `allow`.
- 20,000 random scripts with every `allow` given twice, to see whether the first leaves anyone waiting.
  The second did something new in ten. I followed three: a waiting refund was judged again, or a basket
  went on to wait for another report, as NOTES.md allows.
- SIGINT, SIGTERM and SIGHUP, which act as kills. Closed standard streams, someone else's files called
  `sales.0` or `sales.1`, one store inside another, and 40 runs on one store, whose log stays small.
- A million open baskets (1.4 s), a report that names two million items (1 s), and 1.2 million sales
  held back by one urgent report (10 s).

My failing syncs lost no written pages, so the exception in rule 5 of NOTES.md is still untried.

## 2027-01-07, of 821de8f
Two bugs. No report's bounds were ever wrong, and no kill lost a sale that had been printed.

### Bug 1: reports that wait slow down every lane, from a second to four minutes
One basket is abandoned, and a dashboard goes on asking about its item, under a new name each time.
The lanes never touch that item.

    awk 'BEGIN { print "gone add gum 1 99"
      for (i = 0; i < 1000000; i++) {
        if (i % 100 == 0) { r = "r" i; print r, "report cents 0 gum"; print r, "finish" }
        print "lane" i % 12, "add item" i % 5000, 1, 5
        if (i % 11 == 0) print "lane" i % 12, "commit"
      } }' > day
    time tmp/main run data day > out

- **Right:** a few seconds. SPEC.md wants totals "without stalling the lanes", no lane waits here, and
  only 110,921 lines are printed. The same day takes 1.4 s without its first line, and 1.4 s if every
  report is called `r`.
- **Seen:** 240 s, all of it computing. With reports on the whole store, 1,000 of them took 12 s and
  10,000 took 187 s. That many is about one every nine seconds for a day.

### Bug 2: joining scripts that have a byte-order mark leaves a scan out of its sale
Some Windows editors begin each file with that mark. Each file works alone, but not after another.

    printf '\357\273\277ann add milk 2 129\nann add tea 1 250\nann commit\n' > day
    cat day day | tmp/main run data

- **Right:** two sales of 508 cents, as two runs of `day` give. Or else a mistake at line 4, since
  NOTES.md says that a name is printable, and U+FEFF prints nothing.
- **Seen:** exit 0, and `show` has 758 cents and not 1016. The last line's name begins with the unseen
  mark, so it reads as if ann had rolled back:

      ann commits sale 1: units 3, cents 508
      ann commits sale 2: units 1, cents 250
      ann rolls back

### For the owner to decide
Each of these follows README.md or NOTES.md, and could still hurt a user.

1. **A slip in a question gets an exact 0, and no warning.** After `a add milk 1 100` and `a commit`,
   each of these answers `between 0 and 0`: `r report cents 0 milk, tea`, `r report cents 1 000`, and
   `r report cents 0 milk` with a no-break space after it. So does a report on a misspelled STORE,
   which `run` creates without a word.
2. **Sales can be taken for comments.** `#1 add milk 1 100` and `#1 commit`, for a lane called `#1`, sell
   nothing, and exit 0. So does a script whose lines end in just CR, if it begins with a comment.
3. **Exact reports on busy lanes can fill a disk.** Take bug 1's script without its first line, and
   without `gum` in the reports. They pile up, and each prints a line whenever it has to wait again.
   I stopped it after 12 GB of output, from a script of about 25 MB.
4. **A report on each item takes time by the square of the items.** With 50,000 items, that's 22 s.
5. **A store that was cut short opens with fewer sales.** With its log cut in half, a store of 300,000
   sales showed 261,292, and `show` gave no warning. `run` warns, but goes on from there.
6. **An `allow` that tightens can be refused, or be overspent.** The first is NOTES.md's open question.
   A script that doesn't look for the `can't allow` line gets wider bounds than it last asked for, and
   exit 0. For the second, `a add m 2 100`, `r report cents 400`, `r read 1`, `a void m 2 100`,
   `r allow 300` and `r finish` answer `charged 400 of 300`.
7. **A lane's next basket takes over its place at an `allow`.** Say that two baskets of `a` are queued,
   `b` waits behind the first, and each `allow` makes room for one basket. Then both of `a`'s go before
   `b`, which began to wait before the second did. NOTES.md only says that a basket keeps its own place.

### What I tried
- 20,000 random pairs of runs on one store, with every kind of step, against a checker that I wrote
  from the rules. It checked each sale, each answer's bounds and allowance, that everyone is answered,
  that nobody goes on waiting for a report after a huge `allow`, and `show`.
- 100 kills of the built program in a run of 300,000 sales with refunds and checkpoints, a third of
  them just after a `show`. Every sale that had been printed or shown was kept, and was whole.
- A store that's removed, moved, replaced, overwritten or cut short during a run, or reaches a limit on
  file size. The run exits 3, and prints no sale that it didn't save. A second run is refused.
- Each file lost or cut, after a normal end and after a kill. A wrong bit in each byte of a small log,
  after five ways of ending. Only item 5 gave a wrong total.
- Links to the store and to its files, pipes as scripts, `show` piped into `run`, a full output, odd
  numbers and odd text.
- A basket of two million items (6 s, 1.4 GB), and a million sales let through by one `allow` (1.2 s).

I didn't try a power cut or a failing sync, and so not the exception in rule 5 of NOTES.md.
