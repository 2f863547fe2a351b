# Time clock punch drain

A TCP server that collects stored punches from time clocks exactly once, and closes a pay period only after every clock has confirmed delivery through the cutoff.

## Running it

    stet build
    CLERK_TOKENS=pat:replace-with-a-random-token tmp/main --listen 127.0.0.1:7000 --data data

`CLERK_TOKENS` lists the clerks, as comma-separated `name:token` pairs. Everything is saved in the `--data` folder. After the first run, set `DATA_THERE=1`, so that a wrong folder stops the server instead of starting it empty. The server doesn't encrypt, so reach it from a job site through a VPN or a TLS tunnel.

The first start on an older build's data checks or rebuilds the indexes of its punches, and requests wait for that. If that build couldn't settle punches, those that were kept aside begin unsettled, so dismiss any that were already paid by hand.

client.py sends messages by hand. In another shell:

    send() { ./client.py 127.0.0.1:7000 "$@"; }
    clerk='{"type":"clerk","token":"replace-with-a-random-token"}'
    token=$(send "$clerk" '{"type":"register","clock":"gate"}' | grep -Eo '[0-9a-f]{32}')
    gate='{"type":"clock","clock":"gate","token":"'$token'"}'

    # Refused: {"error":"held_up","clocks":[{"clock":"gate","reason":"unconfirmed"}]}
    send "$clerk" '{"type":"close","cutoff":"2026-01-15T00:00:00Z"}'

    send "$gate" \
      '{"type":"upload","punches":[{"number":1,"worker":"ann","kind":"start","at":"2026-01-12T08:00:00Z"}]}' \
      '{"type":"confirm","through":"2026-01-16T00:00:00Z","last_number":1}'
    send "$clerk" '{"type":"close","cutoff":"2026-01-15T00:00:00Z"}' \
      '{"type":"fetch","cutoff":"2026-01-15T00:00:00Z"}'

## The protocol

A frame is a four-byte big-endian length, and then that many bytes of JSON. Each request gets one reply, in order. Requests and replies name their kind in `type`, and a refusal has `error` instead. Times are RFC 3339, kept to the microsecond. A field marked `?` may be left out.

An `upload`, a `confirm` or a `close` is `malformed` if it has a time whose year in UTC is outside 0000 to 9999. Any such time that an older build saved is kept, and still comes back with a sign and a six-digit year, as in `-000001-12-31T23:00:00.000Z`, which isn't RFC 3339. It works in that form in a `fetch` or in `periods`.

The first frame signs in, with `clerk {token}` or `clock {clock, token}`, and gets `welcome`.

A clock, retired or not, may have 16 connections signed in with its current token. A further sign-in with that token gets `try_later`, and the server hangs up. A connection stops counting when it ends, which takes the five idle minutes if its link has silently dropped. Those under a replaced token don't count against the new one. Clerks have no such limit.

| A clock sends | It gets | Or is refused with |
|-|-|-|
| `upload {punches: [{number, worker, kind, at}]}` | `acknowledged {numbers}`, once they're all on disk. It may then erase them | `conflict {number}`, `too_many_gaps` |
| `confirm {through, last_number}` | `confirmed {through, last_number}` | `missing {number}`, `not_last {number}`, `future {now}`, `conflict {number}`, `retired` |
| `status` | `status {clock, last_number, first_missing?, confirmed_through?, conflict?, disputed?, retired?}` | |

A clock numbers its punches from 1, and may send them in any order, any number of times. `kind` is `start` or `stop`. To confirm, it cites the number of the last punch that it has made, or 0, and a time that isn't ahead of the server's.

If you make a clock: a punch that can't be read, such as one with an empty badge or an impossible date, makes its whole batch `malformed`. Send a readable stand-in under its number, such as one for the worker `unreadable`, or the clock can never confirm past it.

| A clerk sends | It gets | Or is refused with |
|-|-|-|
| `register {clock}` | `token {clock, token}` | `name_taken`, `too_many_clocks` |
| `new_token {clock}` | `token {clock, token}`. The old one stops working | `unknown_clock` |
| `retire {clock, reason}` | its `status` | `unknown_clock` |
| `end_conflict {clock, number}` | its `status` | `unknown_clock` |
| `clocks` | `clocks {clocks}`, a status for each | |
| `close {cutoff}` | `closed {after?, cutoff, closed_by, closed_at, closed_without, unsettled?}` | `held_up {clocks: [{clock, reason}]}`, `already_closed {closed_through}`, `future {now}` |
| `periods {after?}` | `periods {periods}`, the next 20. `after` is the last one's cutoff | |
| `fetch {cutoff, after?}` | `punches {punches}`, the period's next 1,000 in order of time, each with its `clock`. `after` is the last punch, as it came | `unknown_period`, `unknown_punch` |
| `fetch_aside {after?, unsettled?}` | `punches {punches}`, the next 1,000 that were kept aside, each with `aside {position, reason, settled?, taken_back?}`. `after` is any position, usually the last one's. `unsettled: true` leaves out those that are settled | |
| `settle {positions, action, note, second?}` | `settled {punches}`, in the order asked, as `fetch_aside` now gives them | `unknown_position`, `already_settled`, `stale`, `duplicate` or `future_date`, each with `{position}` |
| `unsettle {positions, note}` | `unsettled {punches}`, in the order asked, as `fetch_aside` now gives them | `unknown_position` or `final`, each with `{position}` |

- A period runs from just after the previous cutoff, up to and including its own. To read a list, ask until a page is empty.
- A `fetch` of a closed period gets `unknown_punch` unless that period has a punch with `after`'s clock, number and instant, to the microsecond. Its other fields aren't compared.
- A clock holds a period up because it's `unconfirmed`, has a number `missing`, or has a `conflict`: it gave one number to two punches.
- A number is missing if it hasn't arrived, and the clock has uploaded a higher one, or has cited it or a higher one. `first_missing` is the lowest, and `last_number` is the highest uploaded. A refused confirmation never moves the confirmed time.
- A confirmation that's accepted, or refused as `missing`, can always raise the cited number. It lowers it only if its `through` is at or after that of every such confirmation from that clock so far. The confirmed time stands for all those that an older build received. So a delayed confirmation for an earlier time wipes out no gap, and a clock puts a garbled number right by confirming through the present.
- The server can't tell which of two confirmations with the same `through` is newer, so the later to arrive counts, even if it was delayed and cites less. If you make a clock, give each new confirmation a later time.
- Any upload that's refused as `conflict` saves no punch, and leaves its clock with a conflict. Until a clerk ends that, the clock can't confirm, and every upload is refused with the number that began it. `disputed {number, worker, kind, at}` is the refused punch that began it, or the later in the batch of two new ones. A conflict that an older build saved has no `disputed`.
- `end_conflict` ends the clock's conflict if it has that number, even on a retired clock, and otherwise changes nothing. It neither saves nor confirms any punch, so note `disputed` first.
- A punch is kept aside if it's a `duplicate`, is dated in a `closed_period`, comes from a `retired_clock`, or has a `future_date` over a day ahead. The reason is the first of those that applies.
- A `duplicate` has the same worker, kind and instant as a punch that's already saved from another clock, as when a device is registered again under a new name and resends it. The server can't tell that from a worker who punched two clocks at the same instant, so that second punch is kept aside too.
- `settle` takes 1 to 1,000 different positions, the action `carry` or `dismiss`, and a note of 1 to 200 bytes that isn't blank. Each punch's `aside` gains `settled {action, by, at, note, period?}`. While that stands, asking for the same action again keeps it.
- `second` is true or false, and false if it's left out. An unsettled punch needs `second: true` if it has `taken_back`, and false if it hasn't, so settle the two kinds in separate requests. For a punch that's already settled, `second` makes no difference.
- A `settle` is all or nothing. Its refusal names the first position that can't be settled, with the first of these that applies: nothing is kept aside there (`unknown_position`), it was settled the other way (`already_settled`), it's unsettled and `second` is wrong for it (`stale`), and for a carry, `duplicate`, or its time hasn't come (`future_date`). A carry is a `duplicate` if the punch was kept aside as one, or if another clock's copy is in a period, waits for one or is carried, even earlier in the list.
- A carried punch goes in the first period that closes after the carry and whose cutoff is at or after its time. Once that has closed, `period` is its cutoff, and `fetch` gives the punch among the others, with its own time and its `aside`. A dismissed punch goes in no period.
- `unsettle` takes settlements back, and has the same limits as `settle`. Each punch is unsettled again: its `aside` loses `settled`, and gains `taken_back {by, at, note, was}` for good, where `was` is the settlement's `{action, by, at, note}`. A punch that's already unsettled is left as it is. A `settle` with `second: true` then makes a new record, which is final.
- An `unsettle` is all or nothing. Its refusal names the first position where nothing is kept aside (`unknown_position`), or whose settlement is `final`: it's the punch's second, or it carried the punch into a period that has closed.
- Unsettled punches hold no period up. A period's `unsettled` is how many there were, of any date, when it closed. It's left out if there were none, or if an older build closed the period.
- A retired clock holds nothing up. `closed_without` names those that would have.
- After `try_later`, or no reply, a request may or may not have been saved, and it's safe to send it again. If a repeated `register` gets `name_taken`, ask for a `new_token`. Before you repeat an `end_conflict`, check in `clocks` that `disputed` is the same. If a repeated `settle` gets `stale`, a clerk has taken a settlement back, so read its `taken_back` before you decide again.
- The server hangs up after `malformed {detail}`, `too_long` and `bad_token`, and after five idle minutes. When it's full, it also hangs up on callers that haven't signed in, to make room.

## What's proved

The proofs take the storage library's word for how its tables work. They don't show that a request has the memory, time or disk to finish, which is only tested.

**Of every change that the server can save,** including any that's added later. These are checked at run time too (src/store_rules.stet):
- A punch is saved only by its own clock's upload, just as it was sent. It's never changed or removed, apart from its records of settling, and each clock has one at most under each number.
- A punch is settled only if it's kept aside and unsettled, and a clerk lists its position, with `second` true just if it has `taken_back`. The record has that clerk's name, action and note and the server's time. No punch is carried that was kept aside as a `duplicate`, or whose time hasn't come.
- A settlement is taken back only if it's the punch's first, and a clerk lists its position in an `unsettle`. `taken_back` then has that clerk's name and note, the server's time and the settlement as it stood. Nothing else changes either record.
- A clock's confirmed time moves only when that clock confirms, with its current token. It moves forward, to the time that the clock gave, which has passed.
- Only a clock's own confirmation changes the number that it has cited as its last. It lowers it only if its `through` reaches both the confirmed time and the recorded time of the latest `missing`, and neither of those ever moves back.
- A clock is registered, given a new token or retired, and a period is closed, only when a clerk asks for just that. Retiring is final, and no clock is forgotten.
- A conflict begins only when the clock sends a second punch under a number, and records a punch that it sent there. It stays as it began until a clerk asks to end it, by its number.
- A period closes only if its cutoff has passed, and every clock in service (one that isn't retired) has confirmed through it, with no conflict and no number missing. `closed_without` names just the retired clocks that would have held it up, apart from those retired before it began.
- A period's record never changes, and each begins where the last one ended. A new punch that's dated inside one is kept aside.

**Of the saved data as a whole,** starting from an empty store. Nothing checks these at run time, or checks that an older build's data meets them (src/validity.stet):
- No punch is in two periods, and one that's dismissed or unsettled is in none. Any other, carried or never kept aside, waits until a period closes whose cutoff reaches its time, and is then in that one.
- No change alters which punches a closed period has, and the list of those kept aside only grows at its end.
- No change loses or alters a record of who settled a punch or took that back, when and why.
- No change saves a new punch, disputed punch, confirmed time or cutoff whose year in UTC is outside 0000 to 9999.
- A number counts as received exactly when a punch is saved under it.

**Of the functions that decide.** The code that passes a request to one of these, and makes a reply of its answer, is only tested, apart from what's said here of an acknowledgment:
- An upload is accepted exactly when the clock's token is current, it has no conflict, the batch contradicts neither itself nor a saved punch, and it leaves 1,000 gaps at most.
- An upload with a current token that contradicts itself or a saved punch saves no punch, and leaves its clock with a conflict. A clock in service then holds up every period.
- An acknowledgment lists just the batch's numbers, and is only made once the store has reported them all saved.
- A new punch isn't kept aside if its clock is in service and it's dated between the last cutoff and now, unless another clock has delivered one like it.
- A clock in service with no conflict can confirm a past time exactly when it cites its highest number and none is missing.
- If it tries while a number is missing up to the one that it cites, the `missing` is recorded with its time, its confirmed time stays, and it holds up every period. It still does after any number of confirmations for earlier times (src/retry_proof.stet).
- A confirmation that's accepted, or refused as `missing`, sets the cited number, unless that would lower it and the clock has already given a later time in one of those. No other refusal changes the cited number.
- A `settle` that succeeds leaves each position settled as asked, and an `unsettle` leaves each unsettled. Both return those punches in order, and change no other.
- Settling one position is refused only for the five reasons above, in their order. The proof would allow `duplicate` for any copy from another clock, even an unpaid one.
- A `settle` that made a punch's first settlement never makes its second if it's repeated, whatever has happened in between (src/retry_proof.stet).
- Unsettling one position is refused exactly when nothing is kept aside there, its settlement is the punch's second, or a closed period has the punch.
- A `fetch` of a closed period is refused exactly when the period has no punch with `after`'s clock, number and instant.
- A carried punch's `period` is the closed period that it's in, if there is one.
- Once its cutoff has passed, the next period closes exactly when no clock holds it up, and a refusal names just the clocks that do.
- A clock's `status`, or its refusal, tells the caller nothing of any clock whose token it doesn't have, and no status gives a token away. That says nothing of timing, or of other replies.

**Finding punches** goes through indexes on disk, which no proof can follow. So these are checked on every call, and a request that fails a check gets no punches and changes nothing:
- A period's page has only that period's punches, as they were saved, in order, and repeats none from an earlier page.
- A page of punches kept aside neither skips nor repeats one, and `settle` and `unsettle` find the punch at each position.
- A page of unsettled punches has only those, in order.
- No upload or carry pays a punch that another clock's copy pays.

The first three checks are proved to be enough for what they promise. The last is a second lookup in the same index, so it would miss a copy that the index had missed.

That a period's pages leave no punch out is proved only of the same lookup on a table in memory, and on condition that the store orders keys as Stet does (src/paging_proof.stet).

**The rest is only tested.** That includes:
- that what the store reports as saved survives crashes and power failures;
- that the indexes on disk miss nothing: no punch of a period, no unsettled punch and no copy from another clock;
- the limit on a clock's connections;
- the frames and their JSON, that a sign-in checks the token that was sent, and that only a clerk can fetch or list;
- a `settle` or an `unsettle` as a whole: its limits, that it succeeds if no position is refused, and that a refusal names the first one and saves nothing;
- that `register`, `new_token`, `retire` and `end_conflict` take effect;
- a period's count of `unsettled`, and the reason that's given for a hold-up or for keeping a punch aside.

The tests compare the server with a plain model, race its callers, fail its disk at each write, kill the built program while clocks drain, start it on older builds' data, and fill it with strangers and with one clock's connections. slow/fullest.py, which is run by hand, makes every request with the most clocks and gaps that the quotas allow.
