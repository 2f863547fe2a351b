# Notes

## Open questions
None.

## Rules that must always hold
1. **No punch is lost.** Once my punch is acknowledged, payroll can get it as it was sent, whatever crashes afterward.
2. **No punch is paid twice.** However often a clock resends it, a punch is saved once, and is in one period at most. An upload never puts a punch that another clock has already delivered into a period, and settling never pays a punch that another clock's copy pays.
3. **No period closes early.** Every clock in service has confirmed delivery through the cutoff, with no numbers missing, and a refusal names each clock that hasn't. No period closes while a clock in service has a number known to be missing.
4. **No clash goes unheard.** Once a clock in service gives one number to two punches, no period closes until a clerk ends the conflict or retires the clock, even across a restart.
5. **Silence isn't confirmation.** Only a clock's own word counts, and only for time that has already passed.
6. **A closed period never changes.** A stray punch dated inside it is kept aside for the clerk, and neither settling a punch nor taking that back alters a closed period.
7. **Nobody speaks for someone else.** A clock delivers and confirms only its own punches, and only a clerk registers, retires, ends a conflict, settles, takes a settlement back, closes and fetches.
8. **A carried punch is paid exactly once,** unless the carry is taken back first. It's in the first period that closes after the carry and reaches its time, despite repeated requests, two clerks at once and restarts. A dismissed or unsettled punch is in no period, nor is one whose settlement was taken back, unless it's then carried.
9. **No record of a settlement is lost.** Who settled a punch or took that back, how, when and why is kept unaltered for good. A punch's second settlement is final.
10. **Payroll never reads on from the wrong place.** A `fetch` never carries on from a punch that its period doesn't have.
11. **One request never makes both settlements.** Repeating a request that made a punch's first settlement never makes its second.
12. **A known gap isn't forgotten.** A delayed confirmation for an earlier time never wipes out a gap that this build has learned of.

## Other rules
- An upload is all or nothing. A refused one acknowledges and saves none of its punches.
- A number that was only in a refused upload doesn't count as missing. So once the clerk ends a conflict between two new punches in one batch, a period that the clock had already confirmed can close before it resends either.
- `end_conflict` goes by the number alone. Repeating it also ends a new conflict over that number, if one began in between.
- If a clock with a conflict was reset, the clerk retires it and registers the device under a new name, to send its new punches from 1.
- A duplicate is acknowledged, and its number counts as received. The first copy may be anywhere, even kept aside as a duplicate itself, and `duplicate` comes before every other reason. Like punches from one clock aren't duplicates of each other.
- Two copies that both went toward a period before the server looked for duplicates are both still paid. If both were kept aside back then, the clerk may carry either, but not both.
- A clock has one conflict at a time. Any other clash begins a new one if the clock sends it again after that has ended.
- If a batch has several clashes, the first with a saved punch begins the conflict. Failing that, it's the first punch that contradicts an earlier one in the batch.
- `end_conflict` with a number that no punch could have, such as 0, is `malformed`.
- A clerk may retire a clock that has gone silent. It's never automatic and never counts as a confirmation: the clerk gives a reason, and a period that began before the retirement and closes without that clock's word names it.
- Retiring is final, and the name stays taken. A retired clock can still sign in and upload, so that its workers get paid if it turns up, though a conflict still blocks that. To shut out a stolen one, also give it a new token.
- A clock holds up every period that's still open, even one whose cutoff is before it was registered. With no clock in service, nothing holds a period up.
- A confirmation for an earlier time is accepted, and takes nothing back. A punch that's dated before its clock's confirmation still goes in its period, if that's open.
- A punch made exactly at a cutoff is in the period that ends there.
- A punch that was kept aside goes into a period only if a clerk carries it. Until it's settled it holds no period up, and each period that closes counts it as `unsettled`.
- A `settle` is all or nothing. Repeating a settled punch's action succeeds and keeps its record, even if the server's clock has since gone back to before the punch's time.
- A `duplicate` can't be carried even if its first copy was dismissed. The clerk takes that dismissal back, and carries the first copy with `second: true`.
- A first carry can be taken back until the period that has the punch closes, even if earlier ones have closed since. A first dismissal can be taken back at any time.
- A carry whose period has closed is final. Payroll corrects a wrong one by hand, and the server has no record of that.
- `unsettle` goes by the position alone. So a repeated one takes back a first settlement that was made in between.
- A carry goes by the punch's time, not by its reason: one that was kept aside for a `future_date` can be carried once that time has come.
- Punches that were kept aside before clerks could settle them begin unsettled.
- A punch that can't be read makes its whole batch `malformed`. The clock can't confirm its number until it sends a readable punch under it.
- Closing at a cutoff that's already closed returns that period. The first period has no beginning.
- A time outside the years 0000 to 9999 is `malformed` even in a repeat of a `close`, or a resend of a punch, that an older build saved. A stand-in for that punch would be a conflict, so the clock has to leave it out.
- Fetching removes nothing, and punches are kept for good. Only a closed period can be fetched.
- A message with an unknown field is malformed.
- Sizes and quotas: a sign-in frame is 1 KiB at most, any other request 1 MiB, an upload 1,000 punches, and a `settle` or an `unsettle` 1,000 positions. A worker is 1 to 128 bytes, a reason for retiring or a note 1 to 200, and a clock's name 1 to 64 of a-z, 0-9 and `-`. A clock has numbers up to 10,000,000, and up to 1,000 gaps in them, counted from its uploads alone, once a whole one is in. There may be 10,000 clocks, counting retired ones.
