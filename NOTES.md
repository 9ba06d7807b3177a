# Notes

## Open questions
- How close must a reading be to agree? The spec gives no tolerance, so readings are whole
  millimeters and must agree exactly. A loop that misses by 1 mm is refused.
- Which readings "support" a difference when there are several routes? One chain is shown, made of
  the oldest readings that connect the two markers. It need not be the shortest.

## Rules that must always hold
1. The difference that I'm told is what my standing readings add up to, and I'm shown those readings.
2. Shortening a chain never changes any difference, even if it's killed partway.
3. A reading that disagrees with the stored ones is refused, with a chain of readings that shows the
   conflict. A reading that could be true is never refused as a conflict.
4. Two markers are reported as unrelated exactly when no chain of standing readings connects them.
5. Withdrawing a reading leaves the differences as if I had never taken it, and touches no other group.
6. A change that I was told is saved survives a crash, and one that was cut short is all there or
   not there at all.
7. Joining two groups takes a few writes, however large they are.
