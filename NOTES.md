# Notes

## Open questions about the spec
1. **May a transaction that was told 11:59 write its bid at 12:05, and still be stamped 11:59?**
   The spec lets only answers and conflicts narrow the interval, so today it may. Two things limit
   the harm: the office shuts out every such commit by asking about the closing time, and each
   version also shows what the clock read when it was really committed. If a late write should be
   refused even before the office asks, a write has to narrow the interval too.
2. **Whose date?** Dates, minutes and seconds are those of UTC. Times may be given with an offset.

## Rules that must always hold
1. My commit's stamp agrees with every date, minute and second that my transaction was told.
2. Transactions that conflict are stamped in the order they took effect, so running them one at a
   time in the order of their stamps would give each what it really read.
3. Once anyone has been told what a record held at a past moment, that answer never changes.
4. Whatever I was told has been saved: no crash or power cut takes back a commit or an answer, and
   a transaction is saved whole or not at all.
5. I'm refused only when no moment is left for my stamp, I'm told the two facts that left none, and
   my refused transaction changes no record.
6. Nothing is stamped in the future, or before its transaction began.
