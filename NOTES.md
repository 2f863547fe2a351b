# Notes

## Open questions
None.

## Rules that must always hold
1. **No punch is lost.** Once my punch is acknowledged, payroll can get it as it was sent, whatever crashes afterward.
2. **No punch is paid twice.** However often a clock resends it, a punch is saved once, and is in one period at most. An upload never puts a punch that another clock has already delivered into a period, and settling never pays a punch that another clock's copy pays.
3. **No period closes early.** Every clock in service has confirmed delivery through the cutoff and has no number known to be missing, and a refusal names each clock that hasn't. A delayed confirmation for an earlier time never wipes out a gap that this build has learned of.
4. **No clash goes unheard.** Once a clock in service gives one number to two punches, no period closes until a clerk ends the conflict or retires the clock, even across a restart.
5. **Silence isn't confirmation.** Only a clock's own word counts, and only for time that has already passed. Retiring a clock is never automatic, and never counts as its confirmation.
6. **A closed period never changes.** A stray punch dated inside it is kept aside for the clerk, and neither settling a punch nor taking that back alters a closed period.
7. **Nobody speaks for someone else.** A clock delivers and confirms only its own punches, and only a clerk registers, retires, ends a conflict, settles, takes a settlement back, closes and fetches.
8. **A carried punch is paid exactly once,** unless the carry is taken back first. It's in the first period that closes after the carry and reaches its time, despite repeated requests, two clerks at once and restarts. A dismissed or unsettled punch is in no period, nor is one whose settlement was taken back, unless it's then carried.
9. **No record of a settlement is lost.** Who settled a punch or took that back, how, when and why is kept unaltered for good.
10. **A punch's second settlement is final,** and repeating the request that made its first never makes its second.
11. **Payroll never reads on from the wrong place.** A `fetch` never carries on from a punch that its period doesn't have.

## Other rules
- A clock holds up every period that's still open, even one whose cutoff is before it was registered. With no clock in service, nothing holds a period up.
- A confirmation for an earlier time is accepted, and takes nothing back. A punch that's dated before its clock's confirmation still goes in its period, if that's open.
- A confirmation is refused for the first of these that applies: `retired`, `conflict`, `future`, `missing` and `not_last`.
- A clock's gaps are counted once a whole upload is in, so a later punch in the batch may fill one.
- A number that was only in a refused upload doesn't count as missing. So once the clerk ends a conflict between two new punches in one batch, a period that the clock had already confirmed can close before it resends either.
- A clock has one conflict at a time. The batch's first clash with a saved punch begins it, or failing that, the first punch that contradicts an earlier one in the batch. Any other clash begins a new conflict if the clock sends it again after that one has ended.
- A conflict blocks even a retired clock's uploads.
- Retiring a clock again keeps the first record.
- A duplicate's number counts as received. Its first copy may be anywhere, even kept aside as a duplicate itself.
- A carry goes by the punch's time, not by its reason, so one that was kept aside for a `future_date` can be carried once that time has come. Repeating that carry succeeds even if the server's clock has since gone back.
- `end_conflict` with a number that no punch could have, such as 0, is `malformed`.
