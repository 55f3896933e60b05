# totals

`totals` keeps a supermarket's sales on disk, and gives running totals without stalling the checkout
lanes.

An exact total has to wait for the baskets that are still being scanned. So a report here says how many
cents or units of error it can accept, which is its *allowance*, and reads straight through them. Each
unfinished change that it meets is charged against that allowance, and someone waits only when it runs
out. The report answers with a total, and with bounds that hold the true committed total at the moment
it finishes. Totals are net of refunds.

## An example

You drive the store with a script, in which each line is one step of a named basket or report. This
builds the program, and runs [a short script](examples/morning.txt) on a new store in the folder `data`:

    stet build
    tmp/main run data examples/morning.txt

The run says on standard error that it has created the store. Here is each step of the script, beside
what it prints. The first one puts 2 units of milk, at 129 cents each, in ann's basket.

    Script                      Output

    ann add milk 2 129
    ann add bread 1 250
    ann commit                  ann commits sale 1: units 3, cents 508

    bob add milk 1 129
    rough report cents 500
    rough read 1
    bob add milk 1 129
    rough finish                rough reports cents 637, between 508 and 766, charged 258 of 500

    exact report cents 0
    exact finish                exact waits to read milk
    bob void milk 1 129
    bob commit                  bob commits sale 2: units 1, cents 129
                                exact reports cents 637, between 637 and 637, charged 0 of 0

    count report units 1 milk
    count read 1
    cy add milk 2 129           cy waits for count, which has read milk
    cy commit
    count finish                count reports units 3, between 3 and 3, charged 0 of 1
                                cy commits sale 3: units 2, cents 258

The report called `rough` allows 500 cents of error. Its answer has three parts:

- **`cents 637`** is what it read. That's ann's sale of 508, and the one milk that was in bob's basket
  when it read the milk.
- **`between 508 and 766`** is where the committed total has to be. It's 508 without bob's basket, and
  766 with both of his milks. Bob hasn't committed yet, so the true total is 508.
- **`charged 258 of 500`** is how much of the allowance those two milks used. An allowance is the whole
  width between the bounds, and not a plus-or-minus.

The report called `exact` allows no error, so it waits for bob's basket to end. The last report has
already read the milk when cy scans more than it allows, so there it's the basket that waits.

Afterwards, `tmp/main show data` prints what's committed:

    bread: units 1, cents 250
    milk: units 5, cents 645
    in all: sales 3, units 6, cents 895

## Commands

`run STORE [SCRIPT]` runs a script, or standard input as it arrives, on the store in the folder STORE,
which it creates if need be. Only one run can have a store open at a time. `show STORE` prints what's
committed, and works during a run too.

The exit code is 1 for a mistake in the script, 2 for a bad command line or a script or store that
can't be read, 3 if sales couldn't be saved or sealed, and 4 if output was lost.

## Scripts

The order of a script's lines says how its baskets and reports interleave. The baskets that use one
name, one after another, are a *lane*.

| Line | What it does |
|-|-|
| `NAME add ITEM UNITS PRICE` | Adds units at a price in cents each. The first add or refund starts the basket |
| `NAME void ITEM UNITS PRICE` | Takes back units that this basket added at that price |
| `NAME refund ITEM UNITS PRICE` | Takes back units that were sold, at any price in cents each |
| `NAME commit`, `NAME abort` | Ends the basket. A sale is on disk before it's printed |
| `NAME report cents ALLOWANCE [ITEM...]` | Opens a report on those items, or on all. `units` can replace `cents` |
| `NAME urgent cents ALLOWANCE [ITEM...]` | The same, but no new basket starts while this report is waiting |
| `NAME read COUNT` | Reads the report's next COUNT items |
| `NAME allow ALLOWANCE` | Gives the open report a new allowance, in the same measure |
| `NAME finish` | Reads the rest, and prints the total and its bounds |

A name can be used again once it has ended. While a step waits, later steps of its name queue behind
it, except for `allow`, and the rest of the script goes on. When the script ends, or stops at a mistake,
its open baskets roll back and its open reports finish.

A report reads items in the order that the store first met them, and gets to new ones at its finish. An
item that nobody has bought has no sales, so a misspelled one counts as 0. When a report is answered,
each item that it names and that the store hasn't met gets one line on standard error, in the order
named. The answer and the exit code are the same as without it:

    totals: r asked about "milk,", which the store hasn't met

### Comments and line endings

A line that starts with `#` is a comment, so a name can't begin with `#`. A comment can also follow a
step, as in `r report cents 0 # all of it`. It starts at the first `#` that has a space or a tab before
it, and a space, a tab or the end of the line after it, and it may hold any bytes. Any other `#` is part
of a word, so `#4011` is an item. So is `#all`, and `r report cents 0 #all` reports on just that item.
An item called just `#` can't be named, but sales of it that a store already holds still count and show.

Lines end in LF or CRLF. Byte-order marks (U+FEFF) at the very start of any line are ignored, so files
that begin with one can be joined. Anywhere else outside a comment, such a mark is a mistake. Sales that
a store already holds under an item that has one still count and show.

## Refunds

A basket can mix refunds with adds, and they all count when it commits. A void doesn't undo a refund,
so abort a basket that has a wrong one. A commit's line gives the net, and then any refunds. So does
`show`, for each item and for them all, over the store's whole life:

    c commits sale 3: units -1, cents -371, after refunds of units 2, cents 500

What's left of an item is its committed sales, less its refunds, whether those are committed or in
open baskets. Open adds don't count. A refund of more units or more cents than are left is refused
whole, and the run goes on:

    b can't refund milk 2 129: units 1, cents 129 left

A refused refund starts its basket, and changes nothing else. A refund is judged after an urgent
report lets its basket start, and before any allowance is looked at. One that waits for a report
reserves nothing, and is judged again before it goes ahead.

## Charges and waits

| Overlap | Charge | Bounds | If the allowance can't cover it |
|-|-|-|-|
| A report reads an item that's in open baskets | Their adds plus their refunds | The lower one is below the total by the adds, and the upper one above it by the refunds | The report waits for them |
| A basket adds an item that the report has read | What's added | The upper one rises | The basket waits for the report |
| A basket voids an item that the report has read | What's voided | Unchanged | The basket waits for the report |
| A basket refunds an item that the report has read | What's refunded | The lower one falls, but not below 0 | The basket waits for the report |

A commit or a rollback is never charged, and gives nothing back. Baskets never wait for each other.
A basket that has started never waits for a report that's waiting itself: that report starts over with
its whole allowance, so nobody deadlocks. Nor does a lane wait for a report that opened after the lane
began to wait. That one starts over too, so a stream of reports can't stall a lane. Busy lanes can keep
a report with a small allowance waiting, unless it's urgent. But an urgent report that waits for an
abandoned basket stops every lane.

A basket that an urgent report holds back says `waits to start` once, even if the report gets past an
item and at once has to wait again. It gets another line if it goes on to wait for a different report,
and the next report of the same name is a different one.

## Changing an allowance

`r allow 500` acts at once, even if the report is waiting or its `finish` is still unanswered, and
prints `r now allows 500`. The report keeps its place, total, bounds, charges and urgency, and its answer
prints the new allowance. A later report that's queued under the name keeps its own.

A waiting report then goes on, if it can afford the item that stopped it. The baskets that wait for the
report to let them change an item try again, in the order that they began to wait for it. One that
still has to wait says so again.

A report can't be tightened to less than the width that its bounds already have. That `allow` changes
nothing, and nor does one for a name with no open report. Neither is a mistake, so the run goes on:

    r can't allow 100: its bounds are already 258 apart
    s has no open report

## The store's files

A store is three files. `sales.0` and `sales.1` hold a log of its sales. A run that ends normally *seals*
the store, by noting in `sales.seal` how many sales the log has. If a spoiled sector of the disk takes any
of those away, `show` and `run` refuse the store, and leave it as it is. Restore a backup of the whole
folder, or remove the seal to go on with any sales that can still be read.

A log that has lost its end still opens, since a crash can leave the same thing. So a copy of a store
that was cut short may hold just the earlier sales, and `show` gives no warning. Check a copy by the
count of sales in the last line that `show` prints, which has to be the same as the original's.

A store from before there were refunds opens, and its sales can be refunded. But once this program
has saved a sale in a store, the earlier program refuses that store.

## What's proved, and what's only tested

The compiler proves these things, for any order of steps:

- **Answers are right.** An answer's bounds hold the net total that was committed at that moment. They're
  no wider than the report's latest allowance, and a zero allowance gives the exact total. A name's
  answers are to the questions that it asked, in order.
- **Reads and changes are charged as in the table above,** and never past the allowance. An `allow` takes
  effect just when the name has an open report whose bounds fit in it.
- **Only a commit sells anything,** and it sells just what its basket holds. Carrying out an add, a void
  or a refund changes that basket by just those units of that item, at that price.
- **No item's committed units or cents fall below zero,** whichever open baskets commit or roll back.
  Once its basket may start, a refund is refused just when it's for more than is left.
- **Nobody begins to wait without a reason.** A report stops only at an item that it can't afford. A
  change waits only for a report that can't afford it, or for an urgent report before its basket has
  started. A basket that has started never waits for a report that's itself waiting.
- **A run prints only after it has saved the sales that were passed on to be saved.** They make one
  record in the log, which reads back as those sales, and loading a record adds just what it holds. The
  lists that `show` and a checkpoint (a shorter log that replaces a long one) are made from add up to
  what's committed.
- **A line means the same** with a comment after it, or with byte-order marks before it.

Three more rules are checked on every call. No read or change goes ahead that a report can't afford, no
basket takes out more than it put in, and old sales aren't loaded while a basket or a report is open.

The rest is only tested:

- **The proofs don't say that anyone is ever answered,** or that each step is carried out just once and
  in order. Nor do they cover keeping track of which reports are urgent, or opened before a lane began
  to wait. For those, and for the warnings and the words and sums that are printed, tests compare random
  scripts with [a plain model](src/model.tests), line by line.
- **Recovery is tested** by killing the built program, and by simulating kills, power cuts and a failing
  disk, also during checkpoints. Only the simulations have refunds. A sale that was printed or counted
  is kept, and a basket is whole or absent. Rule 5 of [NOTES.md](NOTES.md) has the one exception. The
  log itself is the library's `server/wal`.
- **Saving and reopening a whole store are tested.** A run passes every sale on to be saved, checkpoints
  are written whole, saved refunds load again, older stores still open, and `show` works during a run.
  After a normal end, a lost file, a wrong bit or one spoiled sector gives no wrong total. A copy that
  was cut short is right for the count of sales that it shows.
- **Speed is tested.** A million scans take seconds, even with 10,000 reports waiting or 100,000 old
  items.
- **The rest of reading scripts is tested,** such as which lines are mistakes.

## Working on the code

Start at [src/main.stet](src/main.stet). It reads each line into a step (`steps`, `scripts`), and gives
that to the `engine`, which decides who waits. The engine changes the `store` in memory, and returns
`events`, which the `journal` saves before they're printed. [NOTES.md](NOTES.md) has the rules that must
always hold, and the finer points of behavior.

A module's tests are beside it, and those of whole commands are in `src/main.tests` and `src/commands/`.
The scripts in `test/` run the built program. Before a change lands, run both of these:

    stet prove --thorough
    stet test --thorough --scripts
