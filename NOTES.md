# Notes

## Open questions about the spec
- **Should damage to the log's end be noticed?** It isn't, and it can cost any number of confirmed
  lifts (rule 6). The spec asks only about kills, and the same bytes can be one torn batch, which
  mustn't stop the store from opening (rule 5). To tell them apart, each batch would also have to
  write the confirmed total somewhere outside the log, such as in a third file. Short of that,
  commands could warn of a bad entry that's of full length, and keep that log aside. A kill never
  leaves one, so only a power cut would raise a false alarm.
- **Should a store that has lost its counters just after a checkpoint be told from a new one?** It
  isn't: commands say to run `init`, which starts the crane's life from zero. Nor is an older copy of
  the counters noticed. A checkpoint number in both files would show both, but changes their format.
- **Will a crane's numbers skip after most lifts, as timestamps would?** It's assumed that they
  won't. They're counted correctly, but every batch reads every gap, so a backlog of two million
  takes about 12 seconds, and the time grows with the square of that number.
- **What if a sequence number comes again with another weight?** The number is taken to name the
  lift, so the first weight stands and the answer is `duplicate`. Weights can't be compared once the
  log is trimmed. So a crane whose numbering starts over needs a new store, or its lifts are all
  answered `duplicate` and go uncounted. The other choice is to reject a repeat whose weight differs,
  which means keeping every lift's weight or class.
- **May lifts come out of order, or with gaps?** They may. A late lift is counted, and a number that
  never comes holds nothing up.
- **Which class has a weight that's exactly on a limit?** The lighter one. Weights above the last
  limit have a class of their own, so an overload is never dropped.
- **May the limits change?** No. A trimmed lift's weight is gone, so it couldn't be classed again.

## Rules that must always hold
1. A confirmed lift is never lost, wherever the process is killed, even during recovery.
2. No lift counts twice, however often it's sent, and even after its log entry has been trimmed.
3. A lift counts in the one class whose band holds its weight.
4. A checkpoint, whether it finishes or not, never changes the totals.
5. A half-written entry is never counted, and never stops the store from opening.
6. This damage is reported, and never written over:
   - counters that fail their checksum, can't be decoded, or don't add up to the numbers that they
     include
   - a bad log entry, if the first entry of a batch is intact anywhere after it
   - a missing log, or missing counters beside a log that isn't empty

   No other damage is noticed, and README.md says what that can cost.

## Other rules
- A bad input line is reported by its number and skipped, and the lines after it are still recorded.
  Blank lines are ignored.
- A last line with no newline is rejected, since its weight may have been cut short.
- Sequence numbers go from 0 to 2^63 - 1. A weight may be 0, and is never rounded.
- A number may have a plus sign or leading zeros, and a weight an exponent, as in `+007 1e3`. The
  answer has the plain number, as in `recorded 7`. A byte-order mark makes its line a bad one.
- The folder may be reached through a link, but a file in it that links to somewhere outside is
  refused.
- `init` may be repeated with the same limits, and changes nothing then.
- Several commands may use a store at once. They all take turns, a batch at a time and in no fixed
  order. One that's suspended during its turn holds up the rest.
- `totals` writes nothing. It includes a lift that was logged but not confirmed, which a power cut
  may still take back until the next `record` or `checkpoint`.
