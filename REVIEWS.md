# Reviews

## 2027-01-06, at 8d66c67
One bug, which needs a rare history. Kills, failed writes and commands at once showed none.

### Bug: a log that's put back gives a removed logger's lift to a newer logger
It needs a store that has had 99 loggers added in its life. The counters are never touched.

    lifts init crane 5
    lifts add-logger crane b
    for i in $(seq 98); do lifts add-logger crane x; lifts remove-logger crane x; done
    echo '1 2' | lifts record crane --logger b    # recorded 1
    mv crane/log mislaid; : > crane/log           # README.md's cure for a missing log
    lifts remove-logger crane b                   # it now seems to have no lifts
    lifts add-logger crane c
    cp mislaid crane/log                          # the log turns up again
    lifts loggers crane
    echo '1 7' | lifts record crane --logger c

**The right answer** is `c: 0 counted` and `recorded 1`, or else a report of damage. Rule 11 in
NOTES.md says that no damage to the log moves a lift to another logger, and that one logger's
numbers never make another's lift a duplicate. NOTES.md and README.md allow a lift to move only
when the *counters* are older or foreign.

**The program** prints `c: 1 counted, from 1 to 1, missing none` and `duplicate 1`, with exit code 0
and no warning. Adding `b` back and sending both lifts again, each under its own logger, doesn't
mend it. `totals` then has `up to 5: 2` and `over 5: 0`, where each should be 1. So b's lift counts
twice, and c's overload never counts.

### For the owner to decide
Each of these was seen, and comes from a gap or a rule that README.md or NOTES.md gives.

1. **Older counters can move lifts too** (NOTES.md's second open question). After 99 additions, copy
   the counters, remove `typo`, add `new` and record two lifts for it. Put the copy back, and flip a
   bit in new's mark. Both lifts are now typo's, and the only warning is of a suspect log. Adding
   `new` back and sending them again makes the total 4 for good. The ticket that added loggers said
   that such lifts stay their logger's own, or else the counters are reported as `older`.
2. **A logger can be removed when damage has hidden its confirmed lifts.** Record one for `b`, and
   flip a bit in its entry. `remove-logger` warns of the log and exits with 0, and sending the lift
   again is refused until `b` is added back. With an emptied log it doesn't warn. If that log is
   then put back, commands stop with "the counters file is older than the log", though the counters
   are the latest. Should a removal be refused while a log is suspect or kept?
3. **One lift makes a mistake permanent** (NOTES.md's first open question). After `add-logger` and
   one lift on the wrong crane, the logger can't be removed, and plain `record` stays refused.
4. **A running `record` isn't refused if its name is removed and added again** between two lifts. It
   records for the new logger. The ticket can be read either way.
5. **A killed removal can look done before it's on the disk.** Kill it just after the counters'
   rename. Running it again says "no logger named b has been added", exits with 3 and syncs nothing.
   So a power cut could still bring the logger back, though that cut wasn't tried.
6. **An old recorder that's left running through an upgrade** stops with "the counters file is
   damaged", for which README.md's cure is a backup. The counters are in fact sound.

These limits were settled in earlier tickets, and still give a wrong total with exit code 0: a log
that's cut short (1,000 confirmed lifts became 195), older counters beside an emptied log, another
crane's counters, and a numbering that starts over under one name. Gaps are still slow, and slow
the other loggers too: ten million lifts in order took 69 s in place of 5 s, once another logger had
a million gaps.

### What was tried, with no fault found
- 37,000 random additions, removals, batches and checkpoints of the built program, each followed by
  comparing `loggers` and `totals` with a model. They included 6,700 kills at chosen system calls,
  failed opens, writes, syncs and renames, the limit of 100, and reused ids.
- 600 races of a removal and an addition with two recorders and a checkpoint. A recorder whose id
  went to another name, and one that sent lifts during another's long backlog.
- Weights on a limit, the largest numbers, odd exponents, a line of 300 MB, and names like `help`.
- Spellings of the folder, links to it and in it, a store inside a store, a folder swapped during a
  run, 19 MB of junk as the log, and stores that three earlier versions wrote.
- Closed and full streams, and the program piped into itself.
- Ten million lifts forwards and backwards, three million shuffled, and 100 loggers with 20,000
  limits.

Power cuts weren't tried. Nor were FAT, exFAT or network folders, where Stet's documentation says
that a save or a lock promises less. README.md now says so.

## 2027-01-06, a second review, at 14361ce
Two more bugs. The code hasn't changed since the review above, so its findings still stand.

### Bug: one lost byte can cost the intact lift after it

    lifts init crane 5
    seq 200 | sed 's/$/ 4/' | lifts record crane
    cp crane/log whole
    { head -c 2288 whole; tail -c +2290 whole; } > crane/log    # lose lift 109's last byte
    lifts loggers crane

**The right answer** counts lift 110, since all 21 bytes of its entry are untouched. Rule 10 in
NOTES.md says that every intact logged lift counts, "even if bytes before it were lost or added",
and README.md says that every intact entry in a suspect log does.

**The program** prints `original: 199 counted, from 1 to 200, missing 110`, and warns of a suspect
log. With `seq 110`, the loss is silent: it prints `109 counted, from 1 to 109, missing none` and
exits with 0, and the next checkpoint trims that confirmed lift without keeping the log.

It's rare. Three or four entries in each log of 1,000 have such a last byte. Losing lift 110's first
byte would leave the same file, so the owner could call this a limit and reword rule 10. But the
tests in src/suspect.tests require a lift to count whenever its entry's bytes are still in the log.

### Bug: a large `--checkpoint-after` makes a backlog take minutes

    lifts init crane 5
    seq 4000000 | sed 's/$/ 2.5/' | lifts record crane --checkpoint-after 5000000 > /dev/null

**The right answer** takes seconds. These lifts are in order, with no gaps, and take 2.6 s without
the option. A user might well raise it to speed up an import. Any value from 1 up is allowed, and
neither README.md nor the help warns of a cost.

**The program** takes 148 s, though its counts are right. Twice the lifts take over four times as
long: one million take 8 s, and two million 32 s. With `--checkpoint-after 1000000`, the four
million take 29 s.

### For the owner to decide
Each of these was seen, and README.md mentions none. In the first three, the exit code is 0, and
sending the lifts again doesn't mend the count.

1. **A sender that restarts partway through a line can make up a lift.** If it dies after `17`, and
   then sends `17 2` again to the same running `record`, the answer is `recorded 1717`. Lift 17 is
   unconfirmed, so it's sent once more and counts twice. The real 1717 is then a `duplicate`. The
   program can't tell. Should README.md say to start a new `record` whenever the sender restarts?
2. **Another crane's log is taken as this one's,** if the counters meet its marks. Its 50 light
   lifts were counted, and this crane's 50 overloads with those numbers were then all `duplicate`.
   README.md gives this limit only for another crane's counters.
3. **A copy made with hard links shares the log.** After `cp -al` of a new store for two cranes, one
   crane's lift 1 made the other's a `duplicate`. A snapshot made that way gains later lifts.
4. **A backup of a store in use may not open.** Copy the counters, let a checkpoint happen, and then
   copy the log. That backup is refused as older, and a backup is README.md's only cure for damaged
   counters. It takes a slow copy: 300 quick ones during recording all opened.

### What was tried, with no fault found
- 170,000 power cuts on a model disk, fed by the built program's own system calls from 28,000 random
  commands, of which 5,100 were killed. Unsynced renames were dropped in any combination, and
  unsynced bytes cut or spoiled. The built program opened every result with all its confirmed lifts,
  additions and removals, and in a sample, sending everything again gave exact totals. `init` wasn't
  cut, and no real disk lost power.
- Losing each byte of a log of 400 lifts in turn, and 8,000 stretches of it that were lost, zeroed,
  erased, doubled or overwritten from elsewhere in it. That log has no byte like the first bug's.
- SIGTERM, SIGINT and SIGHUP, a stalled reader, nonblocking pipes, a terminal or socket that hangs
  up partway through a line, and a limit on file size that cuts a batch.
- 40 recorders with the same 200,000 lifts at once, a million bad lines, and 40,000 lifts confirmed
  one by one, with no growth in memory or open files.
- Decimal commas, thousands separators, CR LF, NUL and UTF-16. Loggers named `none`, `7` and `007`,
  an empty `--logger`, and folders and stray files whose names have a newline or aren't UTF-8.

Stores that several users share, and files that the user may not write, weren't tried.
