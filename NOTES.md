# Notes

## Open questions about the spec
- **Should damage to the log's end be noticed?** It isn't, and it can cost any number of confirmed
  lifts (rule 6). The spec asks only about kills, and the same bytes can be one torn batch, which
  mustn't stop the store from opening (rule 5). To tell them apart, each batch would also have to
  write the confirmed total somewhere outside the log, such as in a third file.
- **What if a sequence number comes again with another weight?** The number is taken to name the
  lift, so the first weight stands and the answer is `duplicate`. Weights can't be compared once the
  log is trimmed. So a crane whose numbering starts over needs a new store.
- **May lifts come out of order, or with gaps?** They may. A late lift is counted, and a number that
  never comes holds nothing up.
- **Which class has a weight that's exactly on a limit?** The lighter one. Weights above the last
  limit have a class of their own, so an overload is never dropped.
- **May the limits change?** No. A trimmed lift's weight is gone, so it couldn't be classed again.

## Rules that must always hold
1. A confirmed lift is never lost, wherever the process is killed, even during recovery.
2. No lift counts twice, however often it's sent, and even after its log entry has been trimmed.
3. A lift counts in the one class whose band holds its weight.
4. A checkpoint, whether it finishes or not, never changes the totals.
5. A half-written entry is never counted, and never stops the store from opening.
6. This damage is reported, and never written over:
   - counters that fail their checksum, can't be decoded, or don't add up to the numbers that they
     include
   - a bad log entry, if the first entry of a batch is intact anywhere after it
   - a missing log, or missing counters beside a log that isn't empty

   No other damage is noticed, and README.md says what that can cost.

## Other rules
- A bad input line is reported by its number and skipped, and the lines after it are still recorded.
  Blank lines are ignored.
- A last line with no newline is rejected, since its weight may have been cut short.
- Sequence numbers go from 0 to 2^63 - 1. A weight may be 0, and is never rounded.
- `init` may be repeated with the same limits, and changes nothing then.
- Several commands may use a store at once. They take turns, a batch at a time.
- `totals` writes nothing. It includes a lift that was logged but not confirmed, which a power cut
  may still take back until the next `record` or `checkpoint`.
