# Lift fatigue counters

A storage engine that keeps a crane's lifetime lift counts by load class, and counts each lift
exactly once wherever the process is killed. `stet build` writes the command to tmp/main, which is
called `lifts` here.

    $ lifts init crane 2.5 5
    $ printf '1 2.5\n2 7\n' | lifts record crane
    recorded 1
    recorded 2
    $ lifts checkpoint crane
    $ printf '2 7\n3 4.2\n' | lifts record crane
    duplicate 2
    recorded 3
    $ lifts totals crane
    up to 2.5: 1
    over 2.5, up to 5: 1
    over 5: 1
    total: 3

- `init` takes a folder and each class's heaviest weight. Weights are in any one unit, with up to
  three decimal places.
- `record` reads lines of `SEQUENCE WEIGHT`, in any order, and can be left running. A whole line of
  `recorded N` or `duplicate N` confirms that lift N is on the disk. Send again any lift that got
  neither.
- A line with more than 1,024 bytes before its newline is rejected without waiting for its end. No
  part of it counts or is kept, and the lines after it are recorded as usual.
- Start a new `record` whenever the sender restarts. Otherwise half a line joins the next, so that
  `17` and then `17 2` make lift 1717.
- Back up a store while nothing is writing to it, and never by hard links.
- The exit code is 1 if a line was rejected or `totals` or `loggers` warned, 2 for a wrong command
  line, and 3 if a logger was refused or the store or a stream failed.

## Replacing a logger
A new logger starts its numbers again, so add it under a name of its own. Two lifts are the same
just if both logger and number are. Every store has a logger named `original`, which also has all
the lifts from before there were loggers.

    $ lifts add-logger crane b-2
    $ printf '1 7\n3 7\n6 1\n' | lifts record crane --logger b-2
    recorded 1
    recorded 3
    recorded 6
    $ lifts loggers crane
    original: 3 counted, from 1 to 3, missing none
    b-2: 3 counted, from 1 to 6, missing 2 4-5

- A name is 1 to 32 of `a-z`, `0-9` and `-`, and doesn't start with `-`. A store may have 100
  loggers. Adding one again changes nothing.
- Once there are several, `record` needs `--logger`. One that was already running goes on as
  `original`. Any logger may still send, and several may at once.
- `totals` is for all the loggers together, or with `--logger NAME` for that one alone.
- `record` and `totals` refuse a name that was never added.
- `loggers` lists the gaps between each logger's lowest and highest numbers.

## Removing a logger
`lifts remove-logger crane spare` takes back a logger that was added by mistake, and prints nothing.

- Only a logger with no lifts can be removed, since a confirmed lift is never lost. Any other is
  refused, and so are `original` and a name that isn't there, even if it was just removed. A refusal
  changes nothing.
- No logger can be removed while the log is suspect or a kept log is in the folder, since the damage
  may hide its lifts. First run `checkpoint`, send each logger's recent lifts again, and then delete
  the kept logs.
- A removed name is refused as if it had never been added, even by a `record` that's already
  running, when that next has lifts. If only `original` is left, `record` needs no `--logger`.
- A killed removal can look done before it's on the disk, and running it again syncs nothing.
- It doesn't count toward the 100. Its name may be added again, and then comes last.

## How it works
The folder has two files. `log` has a checksummed entry for each lift since the last checkpoint,
which says whose it is. `counters` has the limits and, for each logger, its name, its counts and the
sequence numbers that they include, as runs of consecutive numbers. Those numbers say which logged
lifts are already counted, and which lifts are repeats. Files from earlier versions still open, but
those versions can't read counters that this one has saved, so stop their recorders before you
upgrade.

A checkpoint replaces `counters` and then trims `log`, each by a rename. It leaves one entry in the
log for each logger, its *mark*, which has its total and highest number. A store with one logger and
no lifts has none. `add-logger` is a checkpoint that saves one more logger.

The log knows a logger by an id. `remove-logger` is a checkpoint that drops a logger's name, but
leaves its id's place and mark, so no entry changes its meaning. Only once all 100 ids have been
used does a new logger take a removed one's. It then gets a higher *generation* than any before it,
which its mark has until it has lifts. So a log's marks say which of them sent its lifts.

`record` takes a checkpoint before a batch if the log has 10,000 lifts, or N with a lower
`--checkpoint-after N`. A higher N acts as 10,000, since every batch reads the whole log.

It also takes one if the log holds anything other than the counters' marks followed by this run's
own lifts. That's all there is to recovery, so recovery is as safe to kill as a checkpoint is. It's
also how a log from before there were marks, or an empty file, gets them.

Ten million lifts in order take about 3 seconds, and a million in any order about as long. Each gap
in any logger's numbers adds 8 to 14 bytes to `counters`, which every batch reads. So if they skip
after every lift, a backlog of three million takes over half a minute.

## Damage
A kill or a power cut loses no confirmed lift, but a failing disk or a careless hand can.

**A log is suspect** if it has a bad entry of full length (21 bytes), or that much junk. A kill
never leaves one, but a power cut may raise a false alarm. The store still opens, and every intact
entry counts.
- Before `record`, `checkpoint` or `add-logger` trims a suspect log, it keeps it in the folder as
  `suspect-1.log`, or the next free number, warns, and goes on. If it can't keep it, it trims
  nothing and exits with 3. A kill may leave the same log kept twice.
- While the log is suspect or a kept log is in the folder, `totals` and `loggers` print as usual,
  warn, and exit with 1, and `remove-logger` is refused. Send each logger's recent lifts again, and
  then delete the kept logs. A log may have held 10,000 lifts or more.

**A byte belongs to one entry only,** and the earlier entry keeps it. So if an entry loses its last
byte, and the next starts with the same one, the earlier lift counts and the next is lost. That's so
for about one entry in 256. Losing the next one's own first byte would leave the same log. That
log is suspect, unless the lost entry was its last.

**Every command stops** with exit code 3, and changes nothing, if:
- the counters fail their checksum, can't be decoded, or don't add up to the numbers that they
  include. They need a backup of the folder.
- the counters are missing beside a log that isn't empty. They need a backup too.
- the counters are older than the log: they lack a logger that it has an entry for, have fewer lifts
  than a mark says, or lack its highest number. Put the latest ones back. If those are gone, move
  the log out of the folder, put an empty file in its place, add again any logger that's gone, and
  send again every lift since those counters were saved.
- the log has a lift of a logger that was removed, even if a newer one has its name or its id.
  Either file may be an older copy, so put back the latest of whichever was replaced. If that's
  gone, move the log out of the folder, put an empty file in its place, and add the removed logger
  again, under another name if a newer logger has its own. Then send all its lifts again, and each
  other logger's recent ones.
- the log is missing. Put an empty file in its place, and send each logger's recent lifts again.

**No other damage is noticed.** In these cases the totals may be too low with no warning:
- The log was cut short or emptied, or has lost whole entries. Bytes that are lost from its last
  entry look like a cut, and so does a byte that the entry before takes from it.
- The whole folder was replaced by an older copy, or the log by one with no removed logger's lift.
- The counters are older, and the log has lost its mark or has yet to get one. After a killed
  `add-logger`, the new logger may have none until the next `record` or `checkpoint`.
- The counters are missing, and the log is empty or missing too. That's reported as no store, and
  `init` then starts from zero.
- The counters are another store's, or from before the folder was rolled back, and have enough lifts
  for each mark, and its highest number.
- The log is another crane's, and the counters meet its marks. Its lifts then make this crane's
  duplicates.

A logged lift may count for a logger that didn't send it in two cases:
- The counters or the log are an older copy, and the log has also lost that logger's mark.
- Either file is another crane's, or from before the folder was rolled back.

So after any trouble with the disk, send the lifts again. Sending too many is harmless, so long as
each goes under its own logger.

## What's proved
**Counting**
- A weight is put in the one class whose band holds it.
- A lift whose number is new for its logger adds one to that logger's count in its class. Any other
  changes nothing. No number is forgotten, and none is known unless it was given. Folding a log does
  that for each lift in it.
- One logger's lifts change no other logger's counts or answers.
- Each logger's total always equals how many numbers it includes.
- There are at most 100 loggers, no two have the same name, and the first is `original`. Removed
  ones don't count, and have no lifts.
- A new logger displaces no other. It has no lifts to stop its removal, which leaves just the
  earlier loggers, each as it was. That the reports then print the same is only tested.

**The log**
- A log of whole batches, with marks or without, that's cut at any byte reads back as just its whole
  entries, in order, each with its own logger, and isn't suspect.
- However its last batch is torn, the log opens with all its earlier lifts, and none is made up.
- It's found suspect just when it has a bad entry of full length.
- Junk between entries, however long, costs none of them, so long as nothing that starts in the junk
  passes a checksum.

**The files**
- What a store *holds* is its saved counters plus every intact lift in its log, each counted once.
  Loading it gives just that.
- Saved counters read back as they were.
- Neither write of a checkpoint changes what the store holds.
- Once a batch is recorded, the store holds all that it did before, plus each new lift once, for the
  logger that was named.
- Whatever a crash leaves of a batch, the store holds all that it did before, plus only lifts from
  that batch. Sending the batch again then gives the same totals as if there had been no crash.
- After either write of `add-logger`, the only change is a new logger with no lifts. If it was
  already there, the folder is synced and nothing is written.
- After either write of `remove-logger`, the only change is that the logger's name is gone. It
  doesn't succeed until then.
- No logger is removed unless the log isn't suspect and a search for kept logs has just found none,
  which is when `totals` wouldn't warn. The search itself is only tested.
- If the store can be locked, read and written, just these are refused, and they write nothing:
  - a batch that names an unknown logger, or names none when there are several
  - a 101st logger
  - removing `original`, an unknown name, or a logger that the store holds a lift for. A lift that
    damage has taken from the log doesn't count here.
  - any removal while `totals` would warn
- A batch is added only to a log that has just the counters' marks, if any, and batches that this
  run has synced. Those hold fewer than 10,000 lifts.
- A batch, a checkpoint, `add-logger` or `remove-logger` writes nothing unless both files have just
  loaded, and nothing more once one of its writes has failed.
- `init` saves counters only where it found none and an empty log, and they start at zero.

**Noticing damage**
- Readable files are refused as older just if the counters fall short of a mark in the log, have no
  logger with a logged lift's id, or have a newer one than the log's mark for that id.
- If an undamaged earlier log is put back beside the latest counters and the store opens, each of
  its lifts counts for the logger that it did before. That's proved for a log that starts with its
  counters' marks, as every batch leaves it, and not for one from before there were marks.
- No checkpoint, finished or not, and no crash in a batch makes the counters look older.
- Once a batch, a checkpoint, a removal or the adding of a new logger has succeeded, its log would
  show up older counters: any that lack an id or have fewer lifts for one than those saved, and
  those from just before that new logger.
- That log isn't empty if the store has a lift or a second logger. Reporting missing counters beside
  it is only tested.
- A suspect log is never trimmed until those same bytes have been saved as a new file, and only a
  suspect log is saved that way. That file's name and folder are only tested.

**The input**
- The reader keeps at most 1,024 bytes from one piece of input to the next. That a longer line is
  reported and skipped is only tested.

**What's printed**
- Confirmations are printed only after their batch has been recorded and the log synced. Each lift
  in the batch gets one line, which says `recorded` just if its number was new for its logger.
- `totals --logger` prints the count that the store holds for that logger in each class, and their
  total. Plain `totals` prints the sum of the loggers' counts in each class, and their total.
- The line that's made for a logger has its total, its lowest and highest numbers, and its gaps,
  whole and in order. A number between those two is in a gap just if a lift with it would be new.
  That `loggers` prints those lines, one for each logger in the order added, is only tested.
- Unless they fail, `totals` and `loggers` choose exit code 1 just if the log is suspect or they
  found a kept log. Finding kept logs is only tested.

### Where the proofs stop
The proofs about files cover one batch or other command at a time, starting from whatever it
loaded. To follow a lift from one of those to the next, they take for granted that:
- the next one reads what the last one left, and nothing else writes in between. Taking a lock is
  proved, but that it's the folder's, and is held to the end, is only tested. On NFS or SMB, it may
  not keep out other machines.
- a save leaves the old file or the new one, and synced bytes stay on the disk. On FAT or exFAT, a
  power cut during a save can lose both the old and the new.
- a crash harms only the batch that's being written, and each entry that it spoils is cut short, or
  has nothing starting in it that passes a checksum. Random garbage passes about once in four
  billion tries, and there's a try for each bad byte.

A lift's entry knows its logger only by an id, and ids can be reused. So if the counters are an older
copy, or an older log is also damaged, it isn't proved that a lift stays with its logger. Damage,
above, has the two cases where it may not.

It isn't proved that a command never panics, or that it can lock and write on a sound disk. Those
are only tested.

## What's only tested
The assumptions above are tested by running the real command on a simulated machine, with a kill at
each file operation followed by a kill at each one of the recovery. The tests also try power cuts,
holes in a long batch, failed syncs, a full disk, random damage to the log and commands at once.
Scripts run the built program through 300 real kills, nine million lifts, backlogs in several
orders, rare checkpoints, a line of 500 MB, 100 loggers, and lifts that arrive while others keep
asking for the totals.

These are only tested too: reading the command line, running the command that it names and exiting
with the right code, reading lifts from the input and handing every batch to the store, the classes'
names, warnings, error messages, when a checkpoint is due, the rest of `init`, opening files from
earlier versions, and each case under Damage that isn't listed as proved.

## What's checked at run time
Each read checks the checksums, the loggers' names, and that each logger's counts add up to the
numbers that they include.
