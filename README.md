# totals

A store of a supermarket's sales that gives running totals without stalling the checkout lanes.

There's one version of each item's sales, which baskets change in place. A report reads straight
through unfinished baskets, and says up front how many cents or units of error it can accept. Each
overlap is charged against that allowance, and someone waits only when it runs out. The report
returns a total, with bounds that hold the true committed total at the moment it finishes.

## Running it

    stet build
    tmp/main run data examples/morning.txt
    tmp/main show data

`run STORE [SCRIPT]` runs a script, or standard input as it arrives, on the store in the folder
STORE, which it creates if need be. One run has a store at a time. [The example](examples/morning.txt)
prints:

    ann commits sale 1: units 3, cents 508
    rough reports cents 637, between 508 and 766, charged 258 of 500
    exact waits to read milk
    bob commits sale 2: units 1, cents 129
    exact reports cents 637, between 637 and 637, charged 0 of 0
    cy waits for count, which has read milk
    count reports units 3, between 3 and 3, charged 0 of 1
    cy commits sale 3: units 2, cents 258

`show STORE` prints what's committed, even during a run:

    bread: units 1, cents 250
    milk: units 5, cents 645
    in all: sales 3, units 6, cents 895

The exit code is 1 for a mistake in the script, 2 for a bad command line or a script or store that
can't be read, 3 if sales couldn't be saved, and 4 if output was lost.

## Scripts

Each line is one step of a named basket or report, so the script says how they interleave. A line
that starts with `#` is a comment.

| Line | What it does |
|-|-|
| `NAME add ITEM UNITS PRICE` | Adds units at a price in cents each. The first add starts the basket |
| `NAME void ITEM UNITS PRICE` | Takes back units that this basket added at that price |
| `NAME commit`, `NAME abort` | Ends the basket. A sale is on disk before it's printed |
| `NAME report cents ALLOWANCE [ITEM...]` | Opens a report on those items, or on all. `units` can replace `cents` |
| `NAME urgent cents ALLOWANCE [ITEM...]` | The same, but no new basket starts while this report is waiting |
| `NAME read COUNT` | Reads the report's next COUNT items |
| `NAME finish` | Reads the rest, and prints the total and its bounds |

A name can be used again once it has ended. While a step waits, later steps of its name queue behind
it, and the rest of the script goes on. When the script ends, or stops at a mistake, its open baskets
roll back and its open reports finish.

## Charges and waits

| Overlap | Charge | Bounds | If the allowance can't cover it |
|-|-|-|-|
| A report reads an item that's in open baskets | What they hold of it | The lower one falls | The report waits for them |
| A basket adds an item that the report has read | What's added | The upper one rises | The basket waits for the report |
| A basket voids an item that the report has read | What's voided | Unchanged | The basket waits for the report |

A commit or a rollback is never charged, and gives nothing back. Baskets never wait for each other.
A basket that has started never waits for a report that's waiting itself: that report starts over with
its whole allowance, so nobody deadlocks. Busy lanes can keep a report with a small allowance waiting,
unless it's urgent.

## What's proved, and what's tested

Proved of the store in memory, for any order of steps:
- The committed total at a report's finish lies within its bounds. They're no wider than its
  allowance, and a zero allowance gives the exact total.
- Each read and each change is charged as in the table, and the charges never exceed the allowance.
- Adds, voids and rollbacks leave committed sales alone, and a commit adds just what its basket holds.
- The list that a checkpoint or `show` is made from has each item's committed sales, and nothing else.

It's also proved that a batch of events is printed only after saving it has succeeded, and that saving
one with a sale in it adds a record to the log.

Checked on every call: no read or change goes ahead that a report can't afford, and no basket takes
out more than it put in.

Only tested:
- Who waits and for how long, and that every commit and report is answered in the end. Random
  interleavings are compared with plain models, and a million scans are audited in the built program.
- What the log's records hold, and recovery: printed sales are kept, baskets are whole or absent, and
  unfinished ones leave nothing. Tests kill the built program, and simulate kills, power cuts and a
  failing disk. The log itself is the library's `server/wal`.
- Reading scripts, finding an item's row, and the words that are printed.
