# Notes

## Rules that must always hold
1. A confirmed lift is never lost, wherever the process is killed, even during recovery.
2. No lift counts twice, however often it's sent, and even after its log entry has been trimmed.
   Two lifts are the same just if both their logger and their number are, so one logger's numbers
   never make another's lift a duplicate. Exceptions A and B apply, since a lift that has moved
   counts again if it's sent again, and makes a duplicate of the one whose number it has taken.
3. A lift counts in the one class whose band holds its weight. In each class, the loggers' counts
   add up to the crane's.
4. A checkpoint, whether it finishes or not, never changes the totals.
5. A half-written entry is never counted, and never stops the store from opening. Kills alone, even
   during recovery or while loggers are added and removed, never cause a warning or a report of
   damage.
6. This damage is reported, and never written over, apart from exceptions A and B:
   - counters that fail their checksum, can't be decoded, or don't add up to the numbers that they
     include
   - a missing log, or missing counters beside a log that isn't empty. Once the store has a lift or
     a second logger, no batch or checkpoint leaves the log empty.
   - older counters, which lack any logger's lifts that were trimmed from the log beside them, or
     lack a logger that the log has an entry for
   - a log that has a lift of a removed logger, even if a newer one has its name or its id. Either
     file may be the older copy, so the message blames neither alone.
7. A log is suspect if it has a bad entry of full length anywhere, or is junk of at least that
   length. It's never trimmed unless it has been kept, byte for byte, wherever the process is
   killed. A kept log is never deleted or overwritten.
8. `totals`, with `--logger` or without, and `loggers` warn and exit with 1 while the log is
   suspect, or a kept log is in the folder.
9. Every intact logged lift counts exactly once, even in a suspect log, and even if bytes before it
   were lost or added. A byte belongs to one entry only, and the earlier entry keeps it, so an entry
   that needs one of those bytes isn't intact. Exceptions A and B apply, since a lift that moves may
   meet one with its number.
10. A lift counts for the logger that sent it, and no damage to the log moves it to another, apart
    from exceptions A and B. Beside the latest counters, putting back an undamaged earlier log of
    the same store never moves a lift.
11. A number between a logger's lowest and highest is listed as missing just if sending it for that
    logger would be answered `recorded`.
12. Once `add-logger` or `remove-logger` exits with 0, its change is on the disk. A kill leaves the
    change made or not, and changes no count. After a new logger is added and at once removed,
    `totals` and `loggers` print just what they did before.
13. These are refused, and the refusal changes nothing:
    - a name that was never added, or has been removed, in any command but `add-logger`
    - a `record` that starts with no `--logger` once there are several
    - a 101st logger
    - the removal of `original`, or of a logger that has lifts
    - any removal while `totals` would warn, even of a logger that was just added

The owner has accepted two exceptions:
- **A, a lost mark.** A lift may move to another logger where the counters or the log are an older
  copy, and the log has also lost that logger's mark.
- **B, rollbacks and another crane's files.** Counters or a log from another crane, or from before
  the store was rolled back, may go unnoticed, and a lift may then count for the wrong logger.

## Other rules
- If a logger's number comes again with another weight, the first weight stands, and the answer is
  `duplicate`.
- Any lift that `loggers` counts stops its logger's removal, even if it was never confirmed. One
  that damage to the log has taken doesn't, once `totals` has nothing to warn of.
- A running `record` goes by its logger's name. If that's removed and added again before it next has
  lifts, it records them for the new logger.
- Adding a logger that's already there leaves even a suspect log as it is, with no warning.
- Damage that stops every command is reported ahead of anything else, and a suspect log beside it is
  neither kept nor trimmed. A refusal over a logger comes next, and doesn't warn of a suspect log.
  The refusal of a removal while `totals` would warn comes last of all.
- A weight that's exactly on a limit is in the lighter class.
- A log is kept under the lowest free number. Only names like `suspect-1.log`, with a plain number
  from 1 up, are taken for kept logs. They're never read, so a lift that's only in one isn't
  counted.
- Counters from an earlier checkpoint still open if no lift has been trimmed since, and no logger
  added, even one that was then removed. Any logger that they have is back, if it was removed since.
- Only `totals` and `loggers` warn of a log that was kept earlier, and `init` warns of nothing.
- A bad input line is reported by its number and skipped, and the lines after it are still recorded.
  Blank lines are ignored, unless they're too long.
- A line's 1,024 bytes include blanks, a carriage return and a byte-order mark. A longer one is
  reported just once, even if it's the last and has no newline.
- A last line with no newline is rejected, since its weight may have been cut short.
- Sequence numbers go from 0 to 2^63 - 1. A weight may be 0, and is never rounded.
- A number may have a plus sign or leading zeros, and a weight an exponent, as in `+007 1e3`. The
  answer has the plain number, as in `recorded 7`.
- One UTF-8 byte-order mark at the very start of the input is ignored. Any other makes a bad line.
- For every command, `crane/.` and `crane/` name the same folder as `crane`.
- The folder may be reached through a link, but a file in it that links to somewhere outside is
  refused.
- `init` may be repeated with the same limits, and changes nothing then. Other limits are refused.
- Commands that use a store at once take turns, a batch at a time and in no fixed order. One that's
  suspended during its turn holds up the rest.
- `totals` and `loggers` write nothing. They include a lift that was logged but not confirmed, which
  a power cut may still take back until the next `record` or `checkpoint`.
