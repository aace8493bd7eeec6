# Lift fatigue counters

A storage engine that keeps a crane's lifetime lift counts by load class, and counts each lift
exactly once wherever the process is killed. `stet build` writes the command to tmp/main, which is
called `lifts` here.

    $ lifts init crane 2.5 5
    $ printf '1 2.5\n2 7\n' | lifts record crane
    recorded 1
    recorded 2
    $ lifts checkpoint crane
    $ printf '2 7\n3 4.2\n' | lifts record crane
    duplicate 2
    recorded 3
    $ lifts totals crane
    up to 2.5: 1
    over 2.5, up to 5: 1
    over 5: 1
    total: 3

- `init` takes a folder and each class's heaviest weight. Weights are in any one unit, with up to
  three decimal places.
- `record` reads lines of `SEQUENCE WEIGHT`, in any order, and can be left running. A whole line of
  `recorded N` or `duplicate N` confirms that lift N is on the disk. Send again any lift that got
  neither.
- The exit code is 1 if a line was rejected, 2 for a wrong command line, and 3 if the store or a
  stream failed.

## How it works
The folder has two files. `log` has a checksummed entry for each lift since the last checkpoint.
`counters` has the limits, the counts, and the sequence numbers that they include, as runs of
consecutive numbers. Those numbers say which logged lifts are already counted, and which lifts are
repeats.

A checkpoint replaces `counters` and then empties `log`, each by a rename. `record` takes one before
a batch if the log has 10,000 lifts (`--checkpoint-after N`), or has anything that another run
wrote. That's all there is to recovery, so recovery is as safe to kill as a checkpoint is.

Ten million lifts in order take about 3 seconds. Each gap in the numbers adds about 8 bytes to
`counters`, and filling gaps is slower when there are many: a million lifts in random order take
about a minute.

## Damage
A kill or a power cut loses no confirmed lift, but a failing disk or a careless hand can. Every
command stops with exit code 3, and changes nothing, if:
- the counters fail their checksum, can't be decoded, or don't add up to the numbers that they
  include. They need a backup of the folder.
- a log entry is bad and the first entry of a batch is intact anywhere after it, or the log is
  missing. Put an empty file in its place, and send the crane's recent lifts again.
- the counters are missing beside a log that isn't empty. They need a backup too.

No other damage is noticed. In these cases the totals are too low with no warning:
- Entries are bad, and no batch's first entry is intact after them. That looks like one torn batch,
  but it may be many confirmed ones: a zeroed sector at the log's end costs 25 lifts, and a lost or
  added byte costs all those after it. The next checkpoint trims them away.
- The log was cut short or emptied, or has lost whole entries.
- Either file was replaced by an older copy.
- The counters are missing beside an empty log. That's reported as no store, and `init` then starts
  from zero.

So after any trouble with the disk, send the lifts again. Sending too many is harmless.

## What's proved
- A weight is put in the one class whose band holds it.
- In the counters, a lift with a new number adds one to its class and to the total. One with a known
  number changes nothing. No number is forgotten, and none is known unless it was given.
- Folding a log into the counters includes every lift in it, and folding it again changes nothing.
- A log entry's fields read back as they were written, and an entry that's cut short isn't read.
- The log is trimmed only after the step that saves the counters has succeeded, on the counters that
  were just loaded. Confirmations are printed only after their batch's recording and a sync have
  succeeded.

## What's only tested
That these add up to exactly-once counting on a disk is tested, and not proved. The tests run the
real command on a simulated machine, with a kill at each file operation followed by a kill at each
one of the recovery. They also try power cuts, torn writes, failed syncs, a full disk and several
commands at once. Scripts run the built program through 300 real kills and nine million lifts.

Reading input, loading and saving the files, choosing what to log and the text that's printed are
only tested too. Checksums are checked on every read.
