# Notes

## Open questions about the spec
- **What if a sequence number comes again with another weight?** The number is taken to name the
  lift, so the first weight stands and the answer is `duplicate`. Weights can't be compared once the
  log is trimmed. So a crane whose numbering starts over needs a new store.
- **May lifts come out of order, or with gaps?** They may. A late lift is counted, and a number that
  never comes holds nothing up.
- **Which class has a weight that's exactly on a limit?** The lighter one. Weights above the last
  limit have a class of their own, so an overload is never dropped.
- **May the limits change?** No. A trimmed lift's weight is gone, so it couldn't be classed again.

## Rules that must always hold
1. A confirmed lift is never lost, wherever the process is killed, even during recovery.
2. No lift counts twice, however often it's sent, and even after its log entry has been trimmed.
3. A lift counts in the one class whose band holds its weight.
4. A checkpoint, whether it finishes or not, never changes the totals.
5. A half-written entry is never counted, and never stops the store from opening.
6. Damage that no crash could cause is reported, and never written over.
