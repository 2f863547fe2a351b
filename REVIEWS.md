# Reviews

## 2027-01-06, at da677dd

**No bug was found.** Some cases that could hurt a user are listed below, for the owner.

### What was tried, on the built server
- 64 random runs of uploads, resends, `settle`, `unsettle`, retiring, closing and fetching, against a model written for this review. They had 269,000 punches, many ties, pages of 1,000 and 648 restarts. Every answer matched.
- A million punches, 400,000 of them alike, while six connections settled, unsettled and closed at once, through five kills. No punch was lost or paid twice, no closed period changed, and no change took a second.
- 400,000 punches from each of three older builds, with the new build killed during its first starts.
- Odd times, workers, notes, numbers and JSON; frames that were too long, cut short or sent together; strangers, the wrong role and a replaced token.
- Data files that were removed, cut short, damaged or replaced while in use, and a second server on a link to the folder. The server refused or gave the right answer, except as in 5.

### For the owner to decide
Worst first. Each was seen. In each, `gate` is the clock, and A is Ann's punch of January 12.

1. **A retry can leave a worker unpaid for good.** Pat dismisses A and gets no reply. Sam takes the dismissal back. Pat's request is repeated, and counts as the second settlement: `unsettle` then gets `final`, and a carry gets `already_settled`. The ticket asks for this, and README.md says to check first, but Sam can act between the check and the repeat. A repeated `unsettle` likewise takes back a first carry that was made in between. Should a request say which settlement its clerk saw?
2. **A wrong carry can't be put right once its period has closed.** Carry A, close February, and `unsettle` gets `final`, though it's A's first settlement. That keeps the closed period as it was. It's the open question in NOTES.md.
3. **A period can close just after a clock has shown that something is wrong.** `gate` confirms through April 1, citing 0. After any one of these, January still closes, and the clerk is told nothing. Each follows a rule that the owner has already accepted, and a January punch that arrives afterward is kept aside.
   - It cites 5 in a confirmation that's three seconds fast, and gets `future`.
   - It cites 5 and gets `missing`, and then a delayed confirmation arrives, through January 1 and citing 0.
   - It uploads A with an unreadable punch, and gets `malformed`.
   - It uploads A, and then cites 0 as if it had been reset, and gets `not_last`.
4. **A punch can be paid twice.** January closes with A as number 1. `gate` sends A again as 2, and it's kept aside as `closed_period`, with no sign that it has been paid. A carry succeeds, and February has it too. Like punches from one clock aren't duplicates, by the owner's rule, but should the clerk be warned? Two clocks' copies that an older build saved for a period are also both paid, as NOTES.md says.
5. **Damage to the data folder can lose acknowledged punches.** Both cases are the storage library's way, and only the log tells of them.
   - Upload 50 punches singly, kill the server, and cut 1,000 bytes off the journal's records, as a bad copy would. With `DATA_THERE=1` it starts with 45, logs only that it removed an incomplete line, and shows no number missing. After a clean stop, the same cut is refused.
   - An upload made at the instant that the folder was swapped for an older copy was acknowledged, and was gone after a restart. The next got `try_later`.
6. **A disputed punch can go unseen.** `gate`, which has confirmed through April 1, gives number 1 to two new punches in a batch. The clerk ends the conflict, `gate` does it again with two others, and the clerk's request is repeated. That ends the second conflict too, and January closes with none of the four. NOTES.md has both rules.
7. **A short clerk's token can be guessed through a tunnel.** Wrong tries from a local address aren't limited, and README.md advises a tunnel or a VPN. The server accepts `pat:1234` with a warning in its log, and counting up found it in 0.2 s. A random token, as README.md advises, is safe. Should a short one stop the server?
8. **A time at the calendar's edge comes back in a form that isn't RFC 3339.** A punch at `9999-12-31T23:59:59-05:00` is fetched as `+010000-01-01T04:59:59.000Z`, and one at `0000-01-01T00:00:00+01:00` as `-000001-12-31T23:00:00.000Z`. A test expects this, and no punch is lost, but a strict payroll client would fail on that page every time. Should the punch be refused, or the form be documented?
