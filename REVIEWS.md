# Reviews

## 2027-01-06, at da677dd

**No bug was found.** Some cases that could hurt a user are listed below, for the owner.

### What was tried, on the built server
- 64 random runs of uploads, resends, `settle`, `unsettle`, retiring, closing and fetching, against a model written for this review. They had 269,000 punches, many ties, pages of 1,000 and 648 restarts. Every answer matched.
- A million punches, 400,000 of them alike, while six connections settled, unsettled and closed at once, through five kills. No punch was lost or paid twice, no closed period changed, and no change took a second.
- 400,000 punches from each of three older builds, with the new build killed during its first starts.
- Odd times, workers, notes, numbers and JSON; frames that were too long, cut short or sent together; strangers, the wrong role and a replaced token.
- Data files that were removed, cut short, damaged or replaced while in use, and a second server on a link to the folder. The server refused or gave the right answer, except as in 5.

### For the owner to decide
Worst first. Each was seen. In each, `gate` is the clock, and A is Ann's punch of January 12.

1. **A retry can leave a worker unpaid for good.** Pat dismisses A and gets no reply. Sam takes the dismissal back. Pat's request is repeated, and counts as the second settlement: `unsettle` then gets `final`, and a carry gets `already_settled`. The ticket asks for this, and README.md says to check first, but Sam can act between the check and the repeat. A repeated `unsettle` likewise takes back a first carry that was made in between. Should a request say which settlement its clerk saw?
2. **A wrong carry can't be put right once its period has closed.** Carry A, close February, and `unsettle` gets `final`, though it's A's first settlement. That keeps the closed period as it was. It's the open question in NOTES.md.
3. **A period can close just after a clock has shown that something is wrong.** `gate` confirms through April 1, citing 0. After any one of these, January still closes, and the clerk is told nothing. Each follows a rule that the owner has already accepted, and a January punch that arrives afterward is kept aside.
   - It cites 5 in a confirmation that's three seconds fast, and gets `future`.
   - It cites 5 and gets `missing`, and then a delayed confirmation arrives, through January 1 and citing 0.
   - It uploads A with an unreadable punch, and gets `malformed`.
   - It uploads A, and then cites 0 as if it had been reset, and gets `not_last`.
4. **A punch can be paid twice.** January closes with A as number 1. `gate` sends A again as 2, and it's kept aside as `closed_period`, with no sign that it has been paid. A carry succeeds, and February has it too. Like punches from one clock aren't duplicates, by the owner's rule, but should the clerk be warned? Two clocks' copies that an older build saved for a period are also both paid, as NOTES.md says.
5. **Damage to the data folder can lose acknowledged punches.** Both cases are the storage library's way, and only the log tells of them.
   - Upload 50 punches singly, kill the server, and cut 1,000 bytes off the journal's records, as a bad copy would. With `DATA_THERE=1` it starts with 45, logs only that it removed an incomplete line, and shows no number missing. After a clean stop, the same cut is refused.
   - An upload made at the instant that the folder was swapped for an older copy was acknowledged, and was gone after a restart. The next got `try_later`.
6. **A disputed punch can go unseen.** `gate`, which has confirmed through April 1, gives number 1 to two new punches in a batch. The clerk ends the conflict, `gate` does it again with two others, and the clerk's request is repeated. That ends the second conflict too, and January closes with none of the four. NOTES.md has both rules.
7. **A short clerk's token can be guessed through a tunnel.** Wrong tries from a local address aren't limited, and README.md advises a tunnel or a VPN. The server accepts `pat:1234` with a warning in its log, and counting up found it in 0.2 s. A random token, as README.md advises, is safe. Should a short one stop the server?
8. **A time at the calendar's edge comes back in a form that isn't RFC 3339.** A punch at `9999-12-31T23:59:59-05:00` is fetched as `+010000-01-01T04:59:59.000Z`, and one at `0000-01-01T00:00:00+01:00` as `-000001-12-31T23:00:00.000Z`. A test expects this, and no punch is lost, but a strict payroll client would fail on that page every time. Should the punch be refused, or the form be documented?

## 2027-01-06, at 5605682

**No bug was found.** This review looked where the one above didn't, whose eight cases are still open.

### What was tried, on the built server
- One clock's full 10,000,000 punches, all kept aside. Two million were carried, and each came back once. No upload, `settle` or `close` took a second.
- 5,000 periods with a stray carried into each but the first, read back after a kill.
- 1,000 clocks uploading at once, and 300 with the server's memory cut to 128 MB. Clocks also drained through five spells of failing writes, and six handovers to a new process. No punch was lost or paid twice.
- Going back to the build before `unsettle`. It refuses data that has a take-back, and the record survives.
- Names that begin alike, workers made of NUL bytes, cutoffs before 1970 or a microsecond apart, and leap seconds, through restarts.
- Every length of sign-in, a million requests sent without waiting, callers that half-close, stop reading or send slowly, hostile JSON of up to 1 MiB, huge positions and odd `CLERK_TOKENS`.

Not tried: changing the server's own clock, and the backup tool.

### For the owner to decide
Worst first. Each was seen.

1. **A conflict shows the clerk only one of the punches in dispute.** `gate` delivers 1 and 2, is reset, and sends three new punches as 1 to 3. Its conflict is over 1 alone. If the clerk ends that, and `gate` sends just 3 and confirms, January closes without the new 1 and 2. Nothing is kept aside, and the clerk was never shown the new 2. NOTES.md says to retire a reset clock, but one clash doesn't show that it was reset. Should the status count the batch's clashes?
2. **Two workers' punches can be taken for one.** `gate` and `yard` each have an unreadable badge at 08:00:00, and send a stand-in for the worker `unreadable`, as README.md advises. The second is kept aside as a `duplicate`, and can't be carried. Two sites that use the same badge number would meet the same rule. Should the advice put the clock's name in the stand-in, and say that badges must differ across sites?
3. **`fetch` believes an `after` that it never gave.** A punch is at `08:00:00.123456Z`. A client that keeps only milliseconds, as JavaScript's `Date` does, passes it back with `.123Z` and gets the same punch again. An `after` from February gets an empty page for January, which reads as the end of the period. README.md does say "as it came". Should an `after` that isn't one of the period's punches be refused?
4. **One garbled number in an upload ends a clock's service.** `gate` sends its second punch as 65,538, and then rightly as 2. Citing 2 gets `not_last`, citing 65,538 gets `missing`, and January is held up until the clerk retires the clock. It then has both copies. A garbled number in a confirmation can be put right. Should this one be?
5. **A very slow link can't deliver a large batch.** An upload of about 180 KB, sent steadily over 330 s, was cut off at 300 s with no reply, and nothing was saved. One sent over 250 s was acknowledged. README.md mentions only five *idle* minutes. Should it tell clock makers to send smaller batches?
6. **A time that has just passed can be refused as `future`.** The server reads its own time in whole milliseconds. A clock on the same machine that confirmed through the current microsecond was refused 246 times in 300, as with `.819855` against a `now` of `.819`. Should README.md advise confirming through a moment ago?

## 2027-01-07, at 07bb2b9

**No bug was found.** This review looked where the two above didn't, whose cases are still open.

### What was tried, on the built server
- The server's own clock set back by 30 s, by 400 days and to 1970, and ahead by a month and a year.
- Syncs that stalled for 100 s or failed, and reads that failed. Nothing was acknowledged or shown before it was on disk, and the server recovered without a restart.
- 24 random runs that went back and forth among this build and three older ones, with uploads on each and a million punches in all. An older build either refused the data or left it right.
- 24 copies of the data folder, taken a file at a time during uploads. One was refused as damaged. The rest had every punch that was acknowledged before the copy began.
- 192,000 single uploads and confirmations, with 19,200 connections reset before the reply. Each punch came back once, and memory stayed under 40 MB.
- Uploads and carries after half a million like punches had been carried, and 200,000 of them taken back. None took half a second.
- Times with seven or more decimals at a cutoff, or with six-digit years; odd, nested and occupied `--data` folders; and README.md's example as it's written. No token was found in the log or the data.

Not tried: the backup tool, whose library and guide this copy of Stet leaves out.

### For the owner to decide
Worst first. Each was seen. A is Ann's punch of January 12.

1. **A `duplicate` doesn't say that its first copy is unpaid.** `gate` is retired and uploads A. The clerk dismisses it, expecting it from the device's new name, `gate-2`. That copy is kept aside as a `duplicate`, is alone in the unsettled list, and can't be carried. If the clerk dismisses it too, January closes without A and with no `unsettled`. The ticket's cure works only for a clerk who knows to look. Should a duplicate name its first copy, and say whether that's paid?
2. **The server trusts its own clock, and what it saved while that was wrong stays.** README.md doesn't say that it has to be right. In each case it was put right before the close.
   - It's 400 days slow when the clerk retires a silent `gate`, after January has closed. February closes with an empty `closed_without`, since the retirement seems to come before it. The server could have seen that its time was before the last cutoff.
   - It's a year fast, and so is `gate`, as with a shared time source. `gate` confirms through next January and falls silent. A period that ends a month later closes, and names nobody.
   - It starts at 1970. A is kept aside as `future_date`, and January closes empty, with `unsettled` 1.
3. **One clock can shut out the clerk and every other clock.** With a limit of 1,024 open files, `gate` took all 702 free places from a local address, as it would through a tunnel. New callers got `try_later`. A clerk who was already connected retired it and replaced its token, but its idle connections kept their places. Should a clock have only a few connections, and a new token end them?
4. **A punch with a wrong date can't be paid through the server.** A is dated 2099 by a clock that was set wrongly. It's kept aside, and a carry gets `future_date` until then. The clerk can only dismiss it and pay by hand. Should a carry be able to give the right time?
