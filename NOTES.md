# Notes

## Rules that must always hold
Comments and README.md cite these by number.

1. The true committed total at a report's finish, net of refunds, lies within the bounds that it
   states.
2. A report's bounds are never wider than its latest allowance, and a zero allowance gives the exact
   total.
3. Every change that overlaps a report is charged to it, even one that later rolls back.
4. A basket's adds and refunds count together or not at all, and an unfinished basket leaves nothing
   behind, even after a kill.
5. A sale that was printed, or that a report or `show` counted as committed, survives a kill or a power
   cut. There's one exception, since `show` never writes to the store. A run takes a sale whose sync
   failed out of the log. Until it has, or if it's killed first or the disk goes on failing, `show`
   counts that sale. So after a disk error, start another run before trusting `show`.
6. Nobody waits unless an allowance has run out, so after an `allow`, nobody is left waiting for
   something that the report can now afford. Baskets and reports never wait for each other in a circle.
7. A lane that's waiting has caught up once the reports that were open when it began to wait have
   finished, unless an urgent report keeps its next basket from starting.
8. Putting ` # ` and any words after a step, or a byte-order mark at the start of a line, never changes
   what a run prints, saves or exits with.
9. A basket says just once that it waits to start for a report, for as long as that report keeps it
   waiting without a break.
10. No item's committed units or cents ever fall below zero, whichever open baskets commit or roll
    back, even across a kill.
11. The store keeps each item's refunds for its whole life.
12. After a run has ended normally, one spoiled sector of 512 or 4,096 bytes never gives a wrong total.
    `show` and `run` each have every sale, or refuse the store.

## Other rules that a user would notice

### Scripts
- Names and items are single words of printable UTF-8, and are compared exactly. A basket and a
  report may share a name.
- A form feed or a stray CR separates words, but isn't a space or a tab. So a `#` beside one starts no
  comment, and is the one way to spell the item `#`.
- A number in a script, and a scan's units times its price, is below 2^63. Totals can be larger.

### Baskets and refunds
- Sales are numbered from 1 for the life of the store. A basket that holds nothing, as when its items
  were all voided, still commits as a sale.
- A basket hasn't started while its first add or refund is waiting for a report, so an urgent report
  can still hold it back.
- A waiting refund is only judged again on its next turn. It goes on waiting even if other baskets
  have since taken what was left.
- A refund that was refused isn't tried again. The refusal prints the step's words with one space
  between them, and with no leading zeros or comment.
- Units and cents are refunded apart, so an item can be left with cents and no units. Those cents
  can't be refunded until more units are sold.

### Reports
- The store meets an item when an add of it goes ahead, even one that's then voided or rolled back. An
  add that's still queued doesn't count, and nor does a refused refund. A restart forgets the items
  that were never sold, and may change the order in which reports read the others.
- A warning comes after its answer, and maybe after later lines that were saved with it. It gives the
  item just as it was spelled, with nothing escaped.
- A report that starts over while it isn't waiting reads its items again at its next `read` or
  `finish`, and not at an `allow`.
- A basket that several urgent reports hold back names one of them. It names another only when that
  one finishes or stops waiting.
- An `allow` may go below a report's charges, if its bounds still fit, as they can after a void. The
  report then affords only what costs it nothing, and may answer `charged 4 of 3`.
- An `allow` that isn't refused gives a turn to just the baskets that wait for that report, even if the
  allowance is no larger. One that gets a change through, and has to wait for the same report at a later
  change, keeps its place among them.

### The store's files
- A sale is saved before it's printed, so `show` may count sales that a run hasn't printed yet, or was
  killed before it printed. `show` syncs what it has read before it prints.
- `show` reads the store again if a run's checkpoint overtakes it. After five in a row it gives up,
  and says that another run has the store open.
- After a crash or a failed save, `run` needs room on the disk for a copy of the log. Without it the
  store is refused, even to a script that only reports. `show` still works.
- A run seals the store even if its script stops at a mistake, or it only reported. If it can't, it
  exits with 3, though its sales are saved. One that saved no sale says nothing, and ends as usual.
- A damaged store is refused. That includes one whose log refunds more of an item than it has sold, one
  whose seal the disk won't read, and one that has lost sealed sales, even if a later run crashed. The
  exceptions are these:
  - A log that has lost its end opens. So does one whose last batch is damaged after a crash, if no
    sealed sale is lost, and that batch is dropped. `run` warns when it drops part of a record, and
    `show` never does.
  - `run` replaces a lost `sales.0` or `sales.1` if the other holds the sales. `show` needs both.
  - A seal that's spoiled or lost is ignored, and the next run replaces it.

### Time and memory
- A scan takes time for each report that has read its item, but not for the others. Items that haven't
  changed cost a report next to nothing, once any report has read them.
- The totals of all items are held in memory.
