# Notes

## Open questions
Each says what the server does today.

- **Should a number that was only in a refused upload count as missing?** It doesn't. If a clock gives a number to two new punches in one batch, neither is saved, and once the clerk ends the conflict, a period that the clock had already confirmed can close before it resends either. The clerk has seen only the later one, as `disputed`.
- **Should `end_conflict` tell two conflicts over one number apart?** It goes by the number alone. So a clerk who repeats it after getting no reply also ends a new conflict over that number, if one began in between.

## Rules that must always hold
1. **No punch is lost.** Once my punch is acknowledged, payroll can get it as it was sent, whatever crashes afterward.
2. **No punch is paid twice.** However often a clock resends it, a punch is in one period or is kept aside, and only once. A punch that another clock has already delivered never goes into a period.
3. **No period closes early.** Every clock in service has confirmed delivery through the cutoff, with no numbers missing, and a refusal names each clock that hasn't. No period closes while a clock in service has a number known to be missing.
4. **No clash goes unheard.** Once a clock in service gives one number to two punches, no period closes until a clerk ends the conflict or retires the clock, even across a restart.
5. **Silence isn't confirmation.** Only a clock's own word counts, and only for time that has already passed.
6. **A closed period never changes.** A stray punch dated inside it is kept aside for the clerk.
7. **Nobody speaks for someone else.** A clock delivers and confirms only its own punches, and only a clerk registers, retires, ends a conflict, closes and fetches.

## Other rules
- An upload is all or nothing. A refused one acknowledges and saves none of its punches.
- If a clock with a conflict was reset, the clerk retires it and registers the device under a new name, to send its new punches from 1.
- A duplicate is acknowledged, and its number counts as received. The first copy may be anywhere, even kept aside as a duplicate itself, and `duplicate` comes before every other reason. Like punches from one clock aren't duplicates of each other.
- No saved punch moves, so two copies that were both saved before the server looked for duplicates are both still paid.
- A clock has one conflict at a time. Any other clash begins a new one if the clock sends it again after that has ended.
- If a batch has several clashes, the first with a saved punch begins the conflict. Failing that, it's the first punch that contradicts an earlier one in the batch.
- `end_conflict` with a number that no punch could have, such as 0, is `malformed`.
- A clerk may retire a clock that has gone silent. It's never automatic and never counts as a confirmation: the clerk gives a reason, and a period that began before the retirement and closes without that clock's word names it.
- Retiring is final, and the name stays taken. A retired clock can still sign in and upload, so that its workers get paid if it turns up, though a conflict still blocks that. To shut out a stolen one, also give it a new token.
- A clock holds up every period that's still open, even one whose cutoff is before it was registered. With no clock in service, nothing holds a period up.
- A confirmation for an earlier time is accepted, and takes nothing back. A punch that's dated before its clock's confirmation still goes in its period, if that's open.
- A punch made exactly at a cutoff is in the period that ends there.
- The clerk pays a punch that was kept aside from the list of those. The server never moves it into a period.
- A punch that can't be read makes its whole batch `malformed`. The clock can't confirm its number until it sends a readable punch under it.
- Closing at a cutoff that's already closed returns that period. The first period has no beginning.
- Fetching removes nothing, and punches are kept for good. Only a closed period can be fetched.
- A message with an unknown field is malformed.
- Sizes and quotas: a sign-in frame is 1 KiB at most, any other request 1 MiB, and an upload 1,000 punches. A worker is 1 to 128 bytes, a reason for retiring 1 to 200, and a clock's name 1 to 64 of a-z, 0-9 and `-`. A clock has numbers up to 10,000,000, and up to 1,000 gaps in them, counted from its uploads alone, once a whole one is in. There may be 10,000 clocks, counting retired ones.
