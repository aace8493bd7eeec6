# Lift fatigue counters

A storage engine that keeps a crane's lifetime lift counts by load class, and counts each lift
exactly once wherever the process is killed. `stet build` writes the command to tmp/main, which is
called `lifts` here.

    $ lifts init crane 2.5 5
    $ printf '1 2.5\n2 7\n' | lifts record crane
    recorded 1
    recorded 2
    $ lifts checkpoint crane
    $ printf '2 7\n3 4.2\n' | lifts record crane
    duplicate 2
    recorded 3
    $ lifts totals crane
    up to 2.5: 1
    over 2.5, up to 5: 1
    over 5: 1
    total: 3

- `init` takes a folder and each class's heaviest weight. Weights are in any one unit, with up to
  three decimal places.
- `record` reads lines of `SEQUENCE WEIGHT`, in any order, and can be left running. A whole line of
  `recorded N` or `duplicate N` confirms that lift N is on the disk. Send again any lift that got
  neither.
- The exit code is 1 if a line was rejected, 2 for a wrong command line, and 3 if the store or a
  stream failed.

## How it works
The folder has two files. `log` has a checksummed entry for each lift since the last checkpoint.
`counters` has the limits, the counts, and the sequence numbers that they include, as runs of
consecutive numbers. Those numbers say which logged lifts are already counted, and which lifts are
repeats.

A checkpoint replaces `counters` and then empties `log`, each by a rename. `record` takes one before
a batch if the log has 10,000 lifts (`--checkpoint-after N`), or has anything that another run
wrote. That's all there is to recovery, so recovery is as safe to kill as a checkpoint is.

Ten million lifts in order take about 3 seconds, and a million in any order about as long. Each gap
in the numbers adds 8 to 14 bytes to `counters`, which every batch reads. So if the numbers skip
after every lift, a backlog of three million takes over half a minute.

## Damage
A kill or a power cut loses no confirmed lift, but a failing disk or a careless hand can. Every
command stops with exit code 3, and changes nothing, if:
- the counters fail their checksum, can't be decoded, or don't add up to the numbers that they
  include. They need a backup of the folder.
- a log entry is bad and the first entry of a batch is intact anywhere after it, or the log is
  missing. Put an empty file in its place, and send the crane's recent lifts again. Keep the damaged
  log until then, since it may have 10,000 lifts or more that the counters don't.
- the counters are missing beside a log that isn't empty. They need a backup too.

No other damage is noticed. In these cases the totals are too low with no warning:
- Entries are bad, and no batch's first entry is intact after them. That looks like one torn batch,
  but it may be many confirmed ones: a zeroed sector at the log's end costs about 25 lifts, and a
  lost or added byte costs all those after it. The next checkpoint trims them away.
- The log was cut short or emptied, or has lost whole entries.
- Either file was replaced by an older copy.
- The counters are missing beside an empty log. That's reported as no store, and `init` then starts
  from zero.

So after any trouble with the disk, send the lifts again. Sending too many is harmless.

## What's proved
**Counting**
- A weight is put in the one class whose band holds it.
- A lift with a new number adds one to its class. One with a known number changes nothing. No number
  is forgotten, and none is known unless it was given. Folding a log does that for each lift in
  it.
- The total always equals how many numbers are included.

**The log**
- A log of whole batches that's cut at any byte reads back as just its whole entries, in order.
- However its last batch is torn, the log opens with all its earlier lifts, and none is made up.
- It's reported as damaged just when a batch's first entry is intact after a bad entry.

**The files**
- Loading gives the saved counters plus every lift in the log.
- Saved counters read back as they were.
- Neither write of a checkpoint changes the totals that the files stand for.
- When a batch has been recorded, the files stand for all that they did before, plus each new lift
  once. A batch is refused only if the store can't be locked, loaded or written.
- Whatever a crash leaves of a batch, the files stand for all that they did before, plus only lifts
  from that batch. Sending the batch again then gives the same totals as if there had been no crash.
- A batch is added only after bytes that this run has synced, or to an empty log.
- A batch or a checkpoint writes nothing unless both files have just loaded, and nothing more once
  one of its writes has failed.
- `init` saves counters only where it found none, and they start at zero.

**What's printed**
- Confirmations are printed only after their batch has been recorded and the log synced. Each lift
  in the batch gets one line, which says `recorded` just if its number was new.
- `totals` prints each class's count as the files stand for it, and their total.

### Where the proofs stop
The proofs about files cover one batch, checkpoint or `totals` at a time, starting from whatever it
loaded. To follow a lift from one of those to the next, they take for granted that:
- the next one reads what the last one left, and nothing else writes in between. Taking a lock is
  proved, but that it's the folder's, and is held to the end, is only tested.
- a save leaves the old file or the new one, and synced bytes stay on the disk.
- a crash harms only the batch that's being written, and each entry that it spoils is cut short or
  fails its checksum. Garbage passes a checksum about once in four billion times.

## What's only tested
Those assumptions are tested by running the real command on a simulated machine, with a kill at each
file operation followed by a kill at each one of the recovery. The tests also try power cuts, holes
in a long batch, failed syncs, a full disk and several commands at once. Scripts run the built
program through 300 real kills, nine million lifts, backlogs in several orders, and lifts that
arrive while others keep asking for the totals.

These are only tested too: reading lifts from the input and handing every batch to the store, the
command line, the classes' names, error messages and exit codes, when a checkpoint is due, the rest
of `init`, and each case under Damage other than the log's bad entries.

## What's checked at run time
Each read checks the checksums, and that the counters add up to the numbers that they include.
