# Notes

## Open questions
SPEC.md leaves these to the builder. Each says what the server does today.

- **May a clerk retire a clock that has gone silent?** Yes, or one broken clock would stop payroll for good. It's never automatic and never counts as a confirmation: the clerk gives a reason, and a period that began before the retirement and closes without that clock's word names it.
- **Does a number that went missing after a confirmation hold up the period?** Yes. The server can't know the date of a punch that it hasn't seen, so any known gap holds up a close.
- **Which period has a punch made exactly at the cutoff?** The one that ends there, since "through the cutoff" includes it.
- **How does a punch that was kept aside get paid?** The clerk reads it from the list of punches kept aside. The server never moves it into a period.

## Rules that must always hold
1. **No punch is lost.** Once my punch is acknowledged, payroll can get it as it was sent, whatever crashes afterward.
2. **No punch is paid twice.** However often a clock resends it, a punch is in one period or is kept aside, and only once.
3. **No period closes early.** Every clock in service has confirmed delivery through the cutoff, with no numbers missing, and a refusal names each clock that hasn't.
4. **Silence isn't confirmation.** Only a clock's own word counts, and only for time that has already passed.
5. **A closed period never changes.** A stray punch dated inside it is kept aside for the clerk.
6. **Nobody speaks for someone else.** A clock delivers and confirms only its own punches, and only a clerk registers, retires, closes and fetches.
