# Notes

## Open question
A run ends normally, a later one crashes, and a sector that holds the first run's sales is spoiled.
Should the store open without them? It used to, if they were at the log's end, and recovery after a
crash is meant to be unchanged. But the crash can't have lost them, so I went by rule 14, and the store
is refused until its seal is removed.

## Rules that must always hold
1. The true committed total at a report's finish, net of refunds, lies within the bounds that it
   states.
2. A report's bounds are never wider than it allowed, and a zero allowance gives the exact total.
   After an `allow`, that goes by the new allowance.
3. Every change that overlaps a report is charged to it, even one that later rolls back.
4. A basket's adds and refunds count together or not at all, and an unfinished basket leaves nothing
   behind, even after a kill.
5. A sale that I was told of, or that a report counted as committed, survives a kill or a power cut.
   There's one exception, since `show` never writes to the store. A run takes a sale whose sync failed
   out of the log. Until it has, or if it's killed first or the disk goes on failing, `show` counts
   that sale. So after a disk error, start another run before trusting `show`.
6. Nobody waits unless an allowance has run out, and baskets and reports never wait for each other
   in a circle.
7. A lane that's waiting has caught up once the reports that were open when it began to wait have
   finished, unless an urgent report keeps its next basket from starting.
8. Putting ` # ` and any words after a step never changes what a run prints, saves or exits with.
9. A basket says just once that it waits to start for a report, for as long as that report keeps it
   waiting without a break.
10. No item's committed units or cents ever fall below zero, whichever open baskets commit or roll
    back, even across a kill.
11. The store keeps each item's refunds for its whole life.
12. After an `allow`, nobody is left waiting for something that the report can now afford.
13. A byte-order mark at the start of a line never changes what a run prints, saves or exits with.
14. After a run has ended normally, one spoiled sector of 512 or 4,096 bytes never gives a wrong total.
    `show` and `run` each have every sale, or refuse the store.

## Other rules that a user would notice
- An allowance is the whole width between the bounds, and not a plus-or-minus.
- An `allow` may go below a report's charges, if its bounds still fit, as they can after a void. The
  report then affords only what costs it nothing, and may answer `charged 4 of 3`.
- An `allow` that isn't refused gives a turn to the baskets that wait for that report, even if the
  allowance is no larger. A basket that waits for another report gets none.
- A basket that gets a change through after an `allow`, and has to wait for the same report at a later
  change, keeps its place among those that wait for it.
- Lanes come first unless a report is urgent. So a report with a small allowance may wait for as long
  as the lanes stay busy, and an urgent one that waits for an abandoned basket stops every lane.
- A void is charged, though it doesn't widen the bounds.
- A basket voids only what it has added itself.
- A basket hasn't started while its first add or refund is waiting for a report, so an urgent report
  can still hold it back.
- A waiting refund is only judged again on its next turn. It goes on waiting even if other baskets
  have since taken what was left. A refund that was refused isn't tried again.
- A refused refund doesn't count as the store meeting its item, so no report's `read` counts it.
- A refusal prints the step's words with one space between them, and with no leading zeros or comment.
- Units and cents are refunded apart, so an item can be left with cents and no units. Those cents
  can't be refunded until more units are sold.
- Names and items are single words of printable UTF-8, and are compared exactly. A basket and a
  report may share a name.
- Any word outside a comment is an item. One that nobody has bought has no sales, so a misspelled one
  reports 0, with a warning.
- The store meets an item when an add of it goes ahead. So one that's then voided or rolled back gets
  no warning in that run, but does in the next, and one whose add is still queued gets one.
- A warning comes after its answer, and maybe after later lines that were saved with it. It gives the
  item just as it was spelled, with nothing escaped.
- A form feed or a stray CR separates words, but isn't a space or a tab. So a `#` beside one starts no
  comment, and is the one way that's left to spell the item `#`.
- A number in a script, and a scan's units times its price, is below 2^63. Totals can be larger.
- A report reads items in the order that the store first met them, and gets to new ones at its finish.
  That order can differ after a restart, which forgets the items that were never sold.
- A report that starts over while it isn't waiting reads its items again at its next `read` or
  `finish`, and not at an `allow`.
- A basket that several urgent reports hold back names one of them. It names another only when that
  one finishes or stops waiting.
- A basket whose items were all voided still commits as a sale.
- An abort takes its turn behind its basket's waiting steps.
- Sales are numbered from 1 for the life of the store. A kill can keep a sale that wasn't printed
  yet, and the count from `show` says how many were kept.
- `show` syncs what it has read before it prints, and may include sales that a run hasn't printed
  yet.
- `show` reads the store again if a run's checkpoint overtakes it. After five in a row it gives up,
  and says that another run has the store open.
- After a crash or a failed save, `run` needs room on the disk for a copy of the log. Without it the
  store is refused, even to a script that only reports. `show` still works.
- A store that's damaged is refused. But after a crash, damage in the last batch that was saved can
  look like a write that was cut short. That batch is then dropped, with a message from `run`, unless
  the damage also takes sales that an earlier run had sealed.
- A run seals the store even if its script stops at a mistake, or it only reported. If it can't, it
  exits with 3, though its sales are saved. One that saved no sale says nothing, and ends as usual.
- A seal that's spoiled or lost is ignored, and the next run replaces it. One that the disk won't read
  gets the store refused.
- A store whose log refunds more of an item than it has sold is refused too.
- A log that has lost its end still opens, since a crash can leave the same thing. `run` warns if the
  cut is inside a record, and `show` never does.
- `show` needs both of the store's files. `run` replaces a lost one if the other holds the sales.
- A scan takes time for each report that has read its item, but not for the others. Items that haven't
  changed cost a report next to nothing, once any report has read them.
- The totals of all items are held in memory.
