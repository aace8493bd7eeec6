# Reviews

## 2027-01-06, at 8d66c67
One bug, which needs a rare history. Kills, failed writes and commands at once showed none.

### Bug: a log that's put back gives a removed logger's lift to a newer logger
It needs a store that has had 99 loggers added in its life. The counters are never touched.

    lifts init crane 5
    lifts add-logger crane b
    for i in $(seq 98); do lifts add-logger crane x; lifts remove-logger crane x; done
    echo '1 2' | lifts record crane --logger b    # recorded 1
    mv crane/log mislaid; : > crane/log           # README.md's cure for a missing log
    lifts remove-logger crane b                   # it now seems to have no lifts
    lifts add-logger crane c
    cp mislaid crane/log                          # the log turns up again
    lifts loggers crane
    echo '1 7' | lifts record crane --logger c

**The right answer** is `c: 0 counted` and `recorded 1`, or else a report of damage. Rule 11 in
NOTES.md says that no damage to the log moves a lift to another logger, and that one logger's
numbers never make another's lift a duplicate. NOTES.md and README.md allow a lift to move only
when the *counters* are older or foreign.

**The program** prints `c: 1 counted, from 1 to 1, missing none` and `duplicate 1`, with exit code 0
and no warning. Adding `b` back and sending both lifts again, each under its own logger, doesn't
mend it. `totals` then has `up to 5: 2` and `over 5: 0`, where each should be 1. So b's lift counts
twice, and c's overload never counts.

### For the owner to decide
Each of these was seen, and comes from a gap or a rule that README.md or NOTES.md gives.

1. **Older counters can move lifts too** (NOTES.md's second open question). After 99 additions, copy
   the counters, remove `typo`, add `new` and record two lifts for it. Put the copy back, and flip a
   bit in new's mark. Both lifts are now typo's, and the only warning is of a suspect log. Adding
   `new` back and sending them again makes the total 4 for good. The ticket that added loggers said
   that such lifts stay their logger's own, or else the counters are reported as `older`.
2. **A logger can be removed when damage has hidden its confirmed lifts.** Record one for `b`, and
   flip a bit in its entry. `remove-logger` warns of the log and exits with 0, and sending the lift
   again is refused until `b` is added back. With an emptied log it doesn't warn. If that log is
   then put back, commands stop with "the counters file is older than the log", though the counters
   are the latest. Should a removal be refused while a log is suspect or kept?
3. **One lift makes a mistake permanent** (NOTES.md's first open question). After `add-logger` and
   one lift on the wrong crane, the logger can't be removed, and plain `record` stays refused.
4. **A running `record` isn't refused if its name is removed and added again** between two lifts. It
   records for the new logger. The ticket can be read either way.
5. **A killed removal can look done before it's on the disk.** Kill it just after the counters'
   rename. Running it again says "no logger named b has been added", exits with 3 and syncs nothing.
   So a power cut could still bring the logger back, though that cut wasn't tried.
6. **An old recorder that's left running through an upgrade** stops with "the counters file is
   damaged", for which README.md's cure is a backup. The counters are in fact sound.

These limits were settled in earlier tickets, and still give a wrong total with exit code 0: a log
that's cut short (1,000 confirmed lifts became 195), older counters beside an emptied log, another
crane's counters, and a numbering that starts over under one name. Gaps are still slow, and slow
the other loggers too: ten million lifts in order took 69 s in place of 5 s, once another logger had
a million gaps.

### What was tried, with no fault found
- 37,000 random additions, removals, batches and checkpoints of the built program, each followed by
  comparing `loggers` and `totals` with a model. They included 6,700 kills at chosen system calls,
  failed opens, writes, syncs and renames, the limit of 100, and reused ids.
- 600 races of a removal and an addition with two recorders and a checkpoint. A recorder whose id
  went to another name, and one that sent lifts during another's long backlog.
- Weights on a limit, the largest numbers, odd exponents, a line of 300 MB, and names like `help`.
- Spellings of the folder, links to it and in it, a store inside a store, a folder swapped during a
  run, 19 MB of junk as the log, and stores that three earlier versions wrote.
- Closed and full streams, and the program piped into itself.
- Ten million lifts forwards and backwards, three million shuffled, and 100 loggers with 20,000
  limits.

Power cuts weren't tried. Nor were FAT, exFAT or network folders, where Stet's documentation says
that a save or a lock promises less. README.md now says so.
