# Lift fatigue counters

A crane wears out according to how many loads it lifts and how heavy they are. So its maintenance
engineers keep a lifetime count of its lifts in each *load class*, which is a band of weights, to
judge when it needs inspection or repair.

This program keeps those counts in a folder, which is called a *store*. The crane's *logger* gives
each lift a sequence number, and sends that with its weight. Each lift counts exactly once, even if
it's sent again, the program is killed or the power fails.

## Counting lifts
Run these commands from the top of the project. They build the program as tmp/lifts, and make a
store beside it, with one class up to 2.5, one up to 5 and one for anything heavier.

    $ stet build -o tmp/lifts
    $ cd tmp
    $ ./lifts init crane 2.5 5
    $ printf '1 2.5\n2 7\n' | ./lifts record crane
    recorded 1
    recorded 2
    $ ./lifts checkpoint crane
    $ printf '2 7\n3 4.2\n' | ./lifts record crane
    duplicate 2
    recorded 3
    $ ./lifts totals crane
    up to 2.5: 1
    over 2.5, up to 5: 1
    over 5: 1
    total: 3

- `init` takes a folder and each class's heaviest weight. Weights are in any one unit, with up to
  three decimal places.
- `record` reads lines of `SEQUENCE WEIGHT`, in any order, and can be left running. A whole line of
  `recorded N` or `duplicate N` confirms that lift N is on the disk. Send again any lift that got
  neither.
- A line with more than 1,024 bytes before its newline is rejected without waiting for its end. No
  part of it counts or is kept, and the lines after it are recorded as usual.
- New lifts go in the store's `log` file. `checkpoint` folds them into its `counters` file and trims
  the log. You seldom need to run it, since `record` does the same once the log has 10,000 lifts, or
  N with `--checkpoint-after N`. A higher N acts as 10,000.
- The exit code is 1 if a line was rejected or `totals` or `loggers` warned, 2 for a wrong command
  line, and 3 if the command was refused or the store or a stream failed.

**Start a new `record` whenever the sender restarts.** Otherwise half a line joins the next, so that
`17` and then `17 2` make lift 1717.

**Back up a store while nothing is writing to it, and never by hard links.** A copy that's made
during a write may not open, and one that's made of hard links shares its log with the store.

**Stop any running `record` before you upgrade.** Files from earlier versions still open, but those
versions can't read counters that this one has saved.

## Replacing a logger
A new logger starts its numbers again, so add it under a name of its own. Do the same if a logger's
numbering starts over. Two lifts are the same only if both their logger and their number are. Every
store starts with a logger named `original`, which also has any lifts from before there were names.

    $ ./lifts add-logger crane b-2
    $ printf '1 7\n3 7\n6 1\n' | ./lifts record crane --logger b-2
    recorded 1
    recorded 3
    recorded 6
    $ ./lifts loggers crane
    original: 3 counted, from 1 to 3, missing none
    b-2: 3 counted, from 1 to 6, missing 2 4-5

- A name is 1 to 32 of `a-z`, `0-9` and `-`, and doesn't start with `-`. It can't be changed. A
  store may have 100 loggers, and adding one again changes nothing.
- Once there are several, `record` needs `--logger`. One that was already running goes on as
  `original`. Any logger may still send, and several may at once.
- `totals` is for all the loggers together, or with `--logger NAME` for that one alone.
- `record` and `totals` refuse a name that was never added.
- `loggers` lists them in the order that they were added, with the gaps between each one's lowest
  and highest numbers.

## Removing a logger
A logger that was added by mistake can be taken back.

    $ ./lifts add-logger crane spare
    $ ./lifts remove-logger crane spare

- Only a logger with no lifts can be removed, since a confirmed lift is never lost. Any other is
  refused, and so are `original` and a name that isn't there, even if it was just removed. A refusal
  changes nothing.
- No logger can be removed while `totals` warns of damage, since that may hide its lifts. First
  follow the cure for a suspect log, below.
- A removed name is refused as if it had never been added, even by a `record` that's already
  running, when that next has lifts. If only `original` is left, `record` needs no `--logger`.
- A removed logger doesn't count toward the 100. Its name may be added again, and then comes last.
- A killed removal can look done before it's on the disk. Running it again syncs nothing, so a power
  cut could still bring the logger back.

## When the files are damaged
A kill or a power cut loses no confirmed lift, but a failing disk or a careless hand can. After any
trouble with the disk, send the lifts again. Sending too many is harmless, so long as each goes
under its own logger.

### If it warns that the log is suspect
A log is *suspect* if it has a bad entry of full length (21 bytes), or that much junk. A kill never
leaves one, but a power cut may raise a false alarm. The store still opens, and every intact entry
counts.

1. Run `checkpoint`, which keeps the log as `suspect-1.log`, or under the next free number.
2. Send each logger's recent lifts again. A log may have held 10,000 lifts or more.
3. Delete the kept logs.

Until then, `totals` and `loggers` print as usual, warn, and exit with 1. `record` and `add-logger`
also keep a suspect log before they trim it, warn, and go on. A command that can't keep it trims
nothing and exits with 3. A kill may leave the same log kept twice.

### If every command stops
In these cases every command exits with 3 and changes nothing. To *reset the log*, move it out of
the folder if it's there, and put an empty file named `log` in its place.

- **The counters are damaged, or are missing beside a log that isn't empty.** Restore the folder
  from a backup, and send again every lift since.
- **The log is missing.** Reset the log, and send each logger's recent lifts again.
- **The counters are older than the log.** Put the latest ones back. If those are gone, reset the
  log, add again any logger that's gone, and send again every lift since those counters were saved.
- **The log has a removed logger's lift.** Either file may be an older copy, so put back the latest
  of whichever was replaced. If that's gone, reset the log and add the removed logger again, under
  another name if a newer logger has its own. Then send all its lifts again, and each other logger's
  recent ones.

### Damage that isn't noticed
The totals may be too low, with no warning, in these cases:
- The log was cut short or emptied, or has lost whole entries. Bytes that are lost from its last
  entry look like a cut, and so does a byte that the entry before takes from it.
- The whole folder was replaced by an older copy, or the log by one with no removed logger's lift.
- The counters are older, and the log has lost the *mark* that would show it, or has yet to get one.
  The next section explains marks.
- The counters are missing, and the log is empty or missing too. That's reported as no store, and
  `init` then starts from zero.

A lift may count for a logger that didn't send it in two cases:
- The counters or the log are an older copy, and the log has also lost that logger's mark.
- Either file is another crane's, or from before the folder was rolled back. That goes unnoticed if
  the counters meet the log's marks, and the totals are then wrong. Another crane's lifts make this
  crane's duplicates, so sending them again doesn't help.

## How it works
`log` has a checksummed entry for each lift since the last checkpoint, which says whose it is.
`counters` has the limits and, for each logger, its name, its counts and the sequence numbers that
they include, as runs of consecutive numbers. Those numbers say which logged lifts are already
counted, and which lifts are repeats. Each read checks the checksums, the loggers' names, and that
each logger's counts add up to its numbers.

A checkpoint replaces `counters` and then trims `log`, each by a rename. It leaves one entry in the
log for each logger, its mark, which has its total and highest number. Counters are reported as
older if they have fewer lifts than a mark says, lack its highest number, or lack a logger that the
log has an entry for. A store with one logger and no lifts has no mark. After a killed `add-logger`,
the new logger may have none until the next `record` or `checkpoint`.

`record` takes a checkpoint first if the log holds anything other than the counters' marks followed
by this run's own lifts. That's all there is to recovery, so recovery is as safe to kill as a
checkpoint is. It's also how a log from before there were marks, or an empty file, gets them.

The log knows a logger by an *id*. `add-logger` is a checkpoint that saves one more logger.
`remove-logger` is one that drops a logger's name, but leaves its id's place and mark, so no entry
changes its meaning. Only once all 100 ids have been used does a new logger take a removed one's. It
then gets a higher *generation* than any before it, which its mark has until it has lifts. So a
log's marks say which of them sent its lifts.

A byte of the log belongs to one entry only, and the earlier entry keeps it. So if an entry loses
its last byte, and the next starts with the same one, the earlier lift counts and the next is lost.
That's so for about one entry in 256. The log is then suspect, unless the lost entry was its last.

Ten million lifts in order take about 3 seconds, and a million in any order about as long. Each gap
in any logger's numbers adds 8 to 14 bytes to `counters`, which every batch of lifts reads. So if
they skip after every lift, a backlog of three million takes over half a minute.

## What's proved
`stet prove` proves these for every input, and `stet prove --list-claims` lists the exact claims.

- **Each lift counts once.** A lift whose number is new for its logger adds one to that logger's
  count, in the one class whose band holds its weight. Any other lift changes nothing.
- **A confirmed lift is on the disk.** Its answer is printed only after the log has been synced, and
  says `recorded` if it was new, and `duplicate` if it wasn't.
- **A crash loses no earlier lift.** Whatever it leaves of a batch, the store holds all that it did
  before, and sending the batch again gives the same totals as if there had been no crash. No step
  of a checkpoint, or of adding or removing a logger, changes a count.
- **A removal loses no lift that the store holds.** It's refused if the logger has any, the log is
  suspect or a kept log was found. Finding kept logs is only tested.
- **A suspect log is saved before it's trimmed,** and its intact entries count. The name and the
  folder that it's saved under are only tested.
- **Older counters are refused** if they fall short of a mark in the log. If an undamaged earlier
  log that starts with its marks is put back beside the latest counters, and the store opens, no
  lift moves to another logger.
- **The reports are right.** `totals` prints the counts that the store holds, and the line that's
  made for a logger lists just the gaps in its numbers. That `loggers` prints each logger's line, in
  order, is only tested.

### Where the proofs stop
The proofs about files cover one batch or other command at a time, starting from whatever it
loaded. To follow a lift from one of those to the next, they take three things for granted:
- The next one reads what the last one left, and nothing else writes in between. Taking a lock is
  proved, but that it's the folder's, and is held to the end, is only tested. On NFS or SMB, it may
  not keep out other machines.
- A save leaves the old file or the new one, and synced bytes stay on the disk. On FAT or exFAT, a
  power cut during a save can lose both the old and the new.
- A crash harms only the batch that's being written, and nothing that starts in a spoiled entry
  passes a checksum. Random garbage passes about once in four billion tries, and there's a try for
  each bad byte.

Ids can be reused. So if the counters are an older copy, or an older log is also damaged, it isn't
proved that a lift stays with its logger. Nor is it proved that a command never panics, or that it
can lock and write on a sound disk.

## What's only tested
`stet test --scripts` runs the real command on a simulated machine, with a kill at each file
operation followed by a kill at each one of the recovery. It also tries power cuts, failed syncs, a
full disk, random damage to the log and several commands at once. Scripts then run the built program
through 300 real kills, nine million lifts, backlogs in several orders, a line of 500 MB and 100
loggers.

These have tests and no proof: reading the command line, running the command that it names and
exiting with the right code, reading lifts from the input and handing every batch to the store, the
classes' names, the choice and wording of warnings and refusals, when a checkpoint is due, most of
`init`, opening files from earlier versions, and the cases of damage that aren't listed as proved.
