# totals

A store of a supermarket's sales that gives running totals without stalling the checkout lanes.

There's one version of each item's sales, which baskets change in place. A report reads straight
through unfinished baskets, and says up front how many cents or units of error it can accept. Each
overlap is charged against that allowance, and someone waits only when it runs out. The report
returns a total, with bounds that hold the true committed total at the moment it finishes. Totals are
net of refunds.

## Running it

    stet build
    tmp/main run data examples/morning.txt
    tmp/main show data

`run STORE [SCRIPT]` runs a script, or standard input as it arrives, on the store in the folder
STORE, which it creates if need be. One run has a store at a time. [The example](examples/morning.txt)
prints:

    ann commits sale 1: units 3, cents 508
    rough reports cents 637, between 508 and 766, charged 258 of 500
    exact waits to read milk
    bob commits sale 2: units 1, cents 129
    exact reports cents 637, between 637 and 637, charged 0 of 0
    cy waits for count, which has read milk
    count reports units 3, between 3 and 3, charged 0 of 1
    cy commits sale 3: units 2, cents 258

`show STORE` prints what's committed, even during a run:

    bread: units 1, cents 250
    milk: units 5, cents 645
    in all: sales 3, units 6, cents 895

The exit code is 1 for a mistake in the script, 2 for a bad command line or a script or store that
can't be read, 3 if sales couldn't be saved or sealed, and 4 if output was lost.

A store is a log, in `sales.0` and `sales.1`, and a seal. A run that ends normally notes in
`sales.seal` how many sales the log has. If a spoiled sector takes any of those away, `show` and `run`
refuse the store, and leave it as it is. Restore a backup of the whole folder, or remove the seal to go
on with any sales that can still be read.

A log that has lost its end still opens, since a crash can leave the same thing. So a copy of a store
that was cut short may hold just the earlier sales, and `show` gives no warning. Check a copy by the
count of sales in the last line that `show` prints, which has to be the same as the original's.

## Scripts

Each line is one step of a named basket or report, so the script says how they interleave. Lines end in
LF or CRLF.

| Line | What it does |
|-|-|
| `NAME add ITEM UNITS PRICE` | Adds units at a price in cents each. The first add or refund starts the basket |
| `NAME void ITEM UNITS PRICE` | Takes back units that this basket added at that price |
| `NAME refund ITEM UNITS PRICE` | Takes back units that were sold, at any price in cents each |
| `NAME commit`, `NAME abort` | Ends the basket. A sale is on disk before it's printed |
| `NAME report cents ALLOWANCE [ITEM...]` | Opens a report on those items, or on all. `units` can replace `cents` |
| `NAME urgent cents ALLOWANCE [ITEM...]` | The same, but no new basket starts while this report is waiting |
| `NAME read COUNT` | Reads the report's next COUNT items |
| `NAME allow ALLOWANCE` | Gives the open report a new allowance, in the same measure |
| `NAME finish` | Reads the rest, and prints the total and its bounds |

A name can be used again once it has ended. While a step waits, later steps of its name queue behind
it, except for `allow`, and the rest of the script goes on. When the script ends, or stops at a mistake,
its open baskets roll back and its open reports finish.

A line that starts with `#` is a comment, so a name can't begin with `#`. A comment can also follow a
step, as in `r report cents 0 # all of it`. It starts at the first `#` that has a space or a tab before
it, and a space, a tab or the end of the line after it, and it may hold any bytes. Any other `#` is part
of a word, so `#4011` is an item. So is `#all`, and `r report cents 0 #all` reports on just that item.
An item called just `#` can't be named, but sales of it that a store already holds still count and show.

Byte-order marks (U+FEFF) at the very start of any line are ignored, so files that begin with one can be
joined. Anywhere else outside a comment, such a mark is a mistake. Sales that a store already holds
under an item that has one still count and show.

When a report is answered, each item that it names and that the store hasn't met gets one line on standard
error, in the order named. The answer and the exit code are the same as without it:

    totals: r asked about "milk,", which the store hasn't met

## Refunds

A basket can mix refunds with adds, and they all count when it commits. A void doesn't undo a refund,
so abort a basket that has a wrong one. A commit's line gives the net, and then any refunds. So does
`show`, for each item and for them all, over the store's whole life:

    c commits sale 3: units -1, cents -371, after refunds of units 2, cents 500

What's left of an item is its committed sales, less its refunds, whether those are committed or in
open baskets. Open adds don't count. A refund of more units or more cents than are left is refused
whole, and the run goes on:

    b can't refund milk 2 129: units 1, cents 129 left

A refused refund starts its basket, and changes nothing else. A refund is judged after an urgent
report lets its basket start, and before any allowance is looked at. One that waits for a report
reserves nothing, and is judged again before it goes ahead.

A store from before there were refunds opens, and its sales can be refunded. But once this program
has saved a sale in a store, the earlier program refuses that store.

## Charges and waits

| Overlap | Charge | Bounds | If the allowance can't cover it |
|-|-|-|-|
| A report reads an item that's in open baskets | Their adds plus their refunds | The lower one is below the total by the adds, and the upper one above it by the refunds | The report waits for them |
| A basket adds an item that the report has read | What's added | The upper one rises | The basket waits for the report |
| A basket voids an item that the report has read | What's voided | Unchanged | The basket waits for the report |
| A basket refunds an item that the report has read | What's refunded | The lower one falls, but not below 0 | The basket waits for the report |

A commit or a rollback is never charged, and gives nothing back. Baskets never wait for each other.
A basket that has started never waits for a report that's waiting itself: that report starts over with
its whole allowance, so nobody deadlocks. Nor does a lane wait for a report that opened after the lane
began to wait. That one starts over too, so a stream of reports can't stall a lane. Busy lanes can keep
a report with a small allowance waiting, unless it's urgent.

A basket that an urgent report holds back says `waits to start` once, even if the report gets past an
item and at once has to wait again. It gets another line if it goes on to wait for a different report,
and the next report of the same name is a different one.

## Changing an allowance

`r allow 500` acts at once, even if the report is waiting or its `finish` is still unanswered, and
prints `r now allows 500`. The report keeps its place, total, bounds, charges and urgency, and its answer
prints the new allowance. A later report that's queued under the name keeps its own.

A waiting report then goes on, if it can afford the item that stopped it. The baskets that wait for the
report to let them change an item try again, in the order that they began to wait for it. One that
still has to wait says so again.

A report can't be tightened to less than the width that its bounds already have. That `allow` changes
nothing, and nor does one for a name with no open report. Neither is a mistake, so the run goes on:

    r can't allow 100: its bounds are already 258 apart
    s has no open report

## What's proved, and what's tested

The proofs hold for any order of steps, but they leave two gaps, which are only tested. They don't say
that anyone is ever answered. And they don't rule out that an add, a void, a refund or an abort is
skipped, or carried out twice. So totals are proved right for what was committed, and it's tested that
this is what the script asked for.

Proved of reports:
- Each answer's bounds hold the net total that was committed at that moment. They're no wider than
  the report's latest allowance, and a zero allowance gives the exact total.
- A name's answers are to the questions that it asked, in order, each with its latest allowance.
- Each read and each change is charged, and moves the bounds, as in the table. Only a read adds to the
  total.
- Nothing is charged past the allowance, though an `allow` can lower that below the charges so far.
- An `allow` takes effect just when the name has an open report whose bounds fit in the new allowance.
  The `allow` itself changes no item, no basket, and nothing of any report but that allowance.
- A commit or a rollback leaves every report's charges and bounds as they were.

Proved of baskets:
- The part of an item's total that counts as unfinished is exactly what the open baskets hold of it.
- Carrying out an add, a void or a refund changes its basket by just those units of that item, at that
  price.
- An add, a void, a refund or an abort leaves what's committed alone. A commit is one sale, of just
  the adds and refunds that its basket holds.
- The sales that a step passes on to be saved add up to all that it committed, item by item, both net
  and in refunds.

Proved of refunds:
- No item's committed units or cents are ever below zero, whichever open baskets commit or roll back.
  That goes for a store that has been loaded, too.
- Once its basket may start, a refund is refused just when it's for more units or cents than are
  left. It then starts its basket, and leaves every item and every report as it was.
- A refund that waits for an allowance puts nothing in its basket.

Proved of waits:
- Once its turn comes, a commit or an abort never waits.
- A change waits in just two cases. One is that its basket hasn't started, and an urgent report is
  waiting. The other is that a report can't afford it, isn't itself waiting, and was open before the
  lane began to wait. A refund that's refused only waits in the first case.
- When a change goes ahead, the reports that can't afford it start over. Making way for it leaves the
  others as they were.
- A report only begins to wait at an item that it can't afford.
- A basket that has started never waits for a report that's itself waiting.

Proved of saving:
- A run prints only after it has saved the sales that were passed on to be saved. They make one
  record in the log, which reads back as their count, and each item's net and refunds.
- Loading a record adds just what it holds. One with no refunds is never refused, if it can be read.
- The lists that a checkpoint and `show` are made from add up to each item's committed net and
  refunds.

Proved of scripts: a line is the same step, or the same mistake, with a comment after it, or with
byte-order marks before it.

Checked on every call: no read or change goes ahead that a report can't afford, no basket takes out
more than it put in, and old sales aren't loaded while a basket or a report is open.

Only tested:
- That a name's steps are carried out in order, that whoever waits is woken, and that every commit
  and report is answered in the end. Also keeping track of which reports are urgent, and which were
  open before a lane began to wait. On random scripts, every line that's printed is compared with
  [a plain model](src/model.tests), and a million scans are audited in the built program.
- That after an `allow`, the baskets that wait for the report try again, in order, and nobody is left
  waiting for something that it can now afford.
- That each wait, refusal, rollback, start over and `allow` prints its line. A basket that's held back
  says so just once, for as long as a report holds it without a break.
- That a run passes every sale on to be saved, and that a checkpoint is written whole and at the
  right moment. On random scripts, a reopened store is compared with the run that wrote it, and with
  the script itself.
- That the refunds which a run saves are accepted when they're loaded, and that an older store opens.
- Recovery: a sale that was printed or counted is kept, baskets are whole or absent, and unfinished
  ones leave nothing. Tests kill the built program, and simulate kills, power cuts and a failing
  disk, also during checkpoints. Only the simulated ones have refunds. The log itself is the
  library's `server/wal`. There's one exception, in rule 5 of [NOTES.md](NOTES.md): `show` can count
  a sale whose sync failed, and that its run didn't get to take out of the log.
- That a report warns of just the items that the store hasn't met, and that a lost warning stops nothing.
- That a million scans take seconds and not minutes, with 10,000 reports waiting or 100,000 old items.
- That `show` works during a run and its checkpoints.
- That a lost file, a wrong bit or one spoiled sector never gives wrong totals in a store whose last run
  ended normally.
- That a copy which was cut short has the right totals for the count of sales that it shows.
- The rest of reading scripts, such as that a `#` in a word starts no comment, and that a byte-order mark
  inside a step is a mistake. Also the numbers of sales, and the words and sums that are printed, such as
  what a refusal says is left.
