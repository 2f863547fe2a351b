# Time clock punch drain

Time clocks at job sites record punches, the moments when workers start and stop, and may be offline for days. This TCP server collects their stored punches, so that payroll gets each one exactly once. A payroll clerk closes a pay period at its cutoff and fetches its punches. The server allows that only once every clock has confirmed that it has delivered everything through the cutoff. A closed period never changes, so a late punch is kept aside for the clerk to deal with.

After the example and the section on [messages](#messages), there's a part for [a clock's maker](#if-you-make-a-clock), one for [a clerk](#if-youre-a-clerk) and one for [whoever runs the server](#if-you-run-the-server). The last two sections say [what's proved](#whats-proved) and [what's only tested](#whats-only-tested).

## An example

Run these commands in one shell, in the project's folder. They need Stet and Python 3. client.py sends each of its arguments as a message, and prints the replies.

    # Start a server on an empty folder, with one clerk.
    stet build
    clerk_token=$(python3 -c 'import secrets; print(secrets.token_hex(16))')
    CLERK_TOKENS=pat:$clerk_token tmp/main --listen 127.0.0.1:7000 --data "$(mktemp -d)" &
    sleep 1
    send() { ./client.py 127.0.0.1:7000 "$@"; }

    # The clerk registers a clock, and gets its token.
    clerk='{"type":"clerk","token":"'$clerk_token'"}'
    gate_token=$(send "$clerk" '{"type":"register","clock":"gate"}' | grep -Eo '[0-9a-f]{32}')
    gate='{"type":"clock","clock":"gate","token":"'$gate_token'"}'

    # The period can't close yet.
    send "$clerk" '{"type":"close","cutoff":"2026-01-15T00:00:00Z"}'

    # The clock uploads its punch, and confirms that it has sent everything.
    send "$gate" \
      '{"type":"upload","punches":[{"number":1,"worker":"ann","kind":"start","at":"2026-01-12T08:00:00Z"}]}' \
      '{"type":"confirm","through":"2026-01-16T00:00:00Z","last_number":1}'

    # Now the clerk closes the period, and fetches its punches.
    send "$clerk" \
      '{"type":"close","cutoff":"2026-01-15T00:00:00Z"}' \
      '{"type":"fetch","cutoff":"2026-01-15T00:00:00Z"}'
    kill $!

Apart from the server's log and a `welcome` for each sign-in, they print these replies. `closed_at` will be the present time.

    {"error":"held_up","clocks":[{"clock":"gate","reason":"unconfirmed"}]}
    {"type":"acknowledged","numbers":[1]}
    {"type":"confirmed","through":"2026-01-16T00:00:00.000Z","last_number":1}
    {"type":"closed","cutoff":"2026-01-15T00:00:00.000Z","closed_by":"pat","closed_at":"…","closed_without":[]}
    {"type":"punches","punches":[{"clock":"gate","number":1,"worker":"ann","kind":"start","at":"2026-01-12T08:00:00.000Z"}]}

## Messages

A frame is a four-byte big-endian length, and then that many bytes of JSON. Each request gets one reply, in order. Requests and replies name their kind in `type`, and a refusal has `error` instead. In the tables below, a field marked `?` may be left out.

The first frame signs in, with `clerk {token}` or `clock {clock, token}`, and gets `welcome`. That frame may have 1 KiB, and any other request 1 MiB.

Times are RFC 3339, and are kept to the microsecond. A time in an `upload`, a `confirm` or a `close` has to be in the years 0000 to 9999 in UTC.

Any request can get one of these refusals:

| Refusal | What it means |
|-|-|
| `malformed {detail}` | It isn't a request that this caller may make, or it has an unknown field or a value that's out of range. |
| `too_long` | The frame is over its limit. |
| `bad_token` | The token is wrong, or has been replaced. |
| `try_later` | The server can't answer now. |

After `try_later`, or no reply, a request may or may not have been saved, and it's safe to send it again. A clerk has [a few things to check](#repeating-a-request).

The server hangs up after the first three refusals, and after five idle minutes. When it's full, it also hangs up on callers that haven't signed in, to make room.

## If you make a clock

| A clock sends | It gets | Or is refused with |
|-|-|-|
| `upload {punches: [{number, worker, kind, at}]}` | `acknowledged {numbers}` | `conflict {number}`, `too_many_gaps` |
| `confirm {through, last_number}` | `confirmed {through, last_number}` | `missing {number}`, `not_last {number}`, `future {now}`, `conflict {number}`, `retired` |
| `status` | `status {clock, last_number, first_missing?, confirmed_through?, conflict?, disputed?, retired?}` | |

### Uploading

A clock numbers its punches from 1, up to 10,000,000, and may send them in any order, any number of times. `worker` is a badge of 1 to 128 bytes, and `kind` is `start` or `stop`. An upload is acknowledged once all of its punches are on disk, and the clock may then erase them. A refused upload saves none.

- An upload may have 1,000 punches, and may leave 1,000 gaps in the numbers that the clock has uploaded.
- A request has five minutes to arrive, so send small batches over a slow link.
- A punch that can't be read, such as one with an empty badge or an impossible date, makes its whole batch `malformed`. Send a readable stand-in under its number, or the clock can never confirm past it.
- Put the clock's name in a stand-in's worker, as in `unreadable-gate`, and use badges that differ across sites. Otherwise two clocks' punches at one instant are taken for duplicates.
- Never give one number to two punches. The upload is refused as `conflict`, and until a clerk ends that conflict, so is every upload and confirmation, with the number that began it.
- Never send one punch under two numbers, since it can then be paid twice.
- A garbled high number in an upload can't be put right, and means that the clerk has to retire the clock.

### Confirming

To confirm that it has sent everything through a time, a clock cites the number of the last punch that it has made, or 0. It's refused as `not_last` if a higher number has arrived. The time can't be ahead of the server's, so confirm through a moment ago. A refused confirmation never moves the confirmed time.

A number is missing if it hasn't arrived, and the clock has uploaded a higher one, or has cited it or a higher one. In a status, `first_missing` is the lowest that's missing, and `last_number` is the highest that was uploaded.

A confirmation that's accepted, or refused as `missing`, can always raise the cited number. It lowers it only if its `through` is at or after that of every such confirmation from that clock so far. So a delayed confirmation for an earlier time wipes out no gap, and a clock that cited a garbled number puts that right by confirming through a later time.

Give each new confirmation a later time. The server can't tell which of two with the same `through` is newer, so the later to arrive counts, even if it was delayed and cites less.

### Connections

A clock, retired or not, may have 16 connections signed in with its current token. A further sign-in with that token gets `try_later`, and the server hangs up. A connection stops counting when it ends, which takes the five idle minutes if its link has silently dropped. Those under a replaced token don't count against the new one. Clerks have no such limit.

## If you're a clerk

### Looking after clocks

| A clerk sends | It gets | Or is refused with |
|-|-|-|
| `register {clock}` | `token {clock, token}` | `name_taken`, `too_many_clocks` |
| `new_token {clock}` | `token {clock, token}`, and the old one stops working | `unknown_clock` |
| `retire {clock, reason}` | the clock's `status` | `unknown_clock` |
| `end_conflict {clock, number}` | the clock's `status` | `unknown_clock` |
| `clocks` | `clocks {clocks}`, with a status for each | |

A clock's name is 1 to 64 of a-z, 0-9 and `-`. There may be 10,000 clocks, counting retired ones.

Retire a clock that has gone silent for good, with a reason of 1 to 200 bytes that isn't blank. It then holds no period up. Retiring is final, and the name stays taken. A retired clock can't confirm, but it can still sign in and upload, so that its workers can be paid if it turns up. To shut out a stolen one, also give it a new token.

A clock has a conflict once it gives one number to two punches. In its status, `disputed {number, worker, kind, at}` is the refused punch that began the conflict, or the later in the batch of two new ones. That shows only the first clash, and there may be others. If the clock was reset, retire it and register the device under a new name, to send its new punches from 1.

`end_conflict` ends the clock's conflict if it has that number, even on a retired clock, and otherwise changes nothing. It neither saves nor confirms any punch, so note `disputed` first.

### Closing a period and fetching its punches

| A clerk sends | It gets | Or is refused with |
|-|-|-|
| `close {cutoff}` | `closed {after?, cutoff, closed_by, closed_at, closed_without, unsettled?}` | `held_up {clocks: [{clock, reason}]}`, `already_closed {closed_through}`, `future {now}` |
| `periods {after?}` | `periods {periods}`, the next 20 whose cutoffs are after that time | |
| `fetch {cutoff, after?}` | `punches {punches}`, the period's next 1,000 in order of time, each with its `clock` | `unknown_period`, `unknown_punch` |

A period runs from just after the previous cutoff, up to and including its own, and the first has no beginning. Closing a period again returns it as it was, and any other cutoff inside one is `already_closed`.

A clock in service (one that isn't retired) holds a period up if it's `unconfirmed` through the cutoff, has a number `missing`, or has a `conflict`. A confirmation that's refused as `future` or `not_last`, or an upload that's `malformed`, holds up no period that the clock had already confirmed. `closed_without` names the retired clocks that would have held the period up, apart from those retired before it began.

Only a closed period can be fetched, and fetching removes nothing. To read any list, ask until a page is empty. In a `fetch`, `after` is the previous page's last punch, as it came. The request gets `unknown_punch` unless the period has a punch with that clock, number and instant, to the microsecond. The other fields aren't compared.

### Punches that are kept aside

A new punch is acknowledged, but kept aside, for the first of these reasons that applies:

1. It's a `duplicate`: a punch with the same worker, kind and instant is already saved from another clock. That happens when a device is registered again under a new name and resends its punches. The server can't tell it from a worker who punched two clocks at one instant.
2. It's dated in a `closed_period`.
3. It comes from a `retired_clock`.
4. It has a `future_date`, over a day ahead.

Such a punch is in no period until a clerk settles it by carrying it. A clerk can also settle it by dismissing it. Unsettled punches hold no period up. A period's `unsettled` is how many there were, of any date, when it closed, and it's left out if there were none.

| A clerk sends | It gets | Or is refused with |
|-|-|-|
| `fetch_aside {after?, unsettled?}` | `punches {punches}`, the next 1,000 that were kept aside, each with `aside {position, reason, settled?, taken_back?}` | |
| `settle {positions, action, note, second?}` | `settled {punches}` | `unknown_position`, `already_settled`, `stale`, `duplicate` or `future_date`, each with `{position}` |
| `unsettle {positions, note}` | `unsettled {punches}` | `unknown_position` or `final`, each with `{position}` |

In `fetch_aside`, `after` is any position, usually the last one that you got, and `unsettled: true` leaves out the punches that are settled.

`settle` and `unsettle` each take 1 to 1,000 different positions, and a note of 1 to 200 bytes that isn't blank. Each is all or nothing. Its reply has the punches in the order asked, as `fetch_aside` now gives them, and a refusal names the first position that's refused.

### Settling

The action is `carry` or `dismiss`. Each punch's `aside` gains `settled {action, by, at, note, period?}`. While that stands, asking for the same action again keeps it.

A carried punch goes in the first period that closes after the carry and whose cutoff is at or after its time. Once that has closed, `period` is its cutoff, and `fetch` gives the punch among the others, with its own time and its `aside`. A dismissed punch goes in no period.

A position is refused for the first of these reasons that applies:

1. Nothing is kept aside there (`unknown_position`).
2. The punch was settled the other way (`already_settled`).
3. It's unsettled, and `second` is wrong for it, as the next section explains (`stale`).
4. This is a carry, and the punch was kept aside as a duplicate, or another clock's copy is in a period, waits for one or is carried, even earlier in the list (`duplicate`).
5. This is a carry, and the punch's time hasn't come (`future_date`).

There are three things that the server leaves to you:

- A punch that one clock sends under two numbers can be paid twice, and a carry doesn't warn of that.
- A `duplicate`'s first copy may be unpaid, so look for it before you dismiss the duplicate. If it was dismissed, take that back and carry it, since the duplicate still can't be carried.
- A punch that's wrongly dated far ahead has to be dismissed and paid by hand.

### Taking a settlement back

`unsettle` makes each punch unsettled again. Its `aside` loses `settled`, and gains `taken_back {by, at, note, was}` for good, where `was` is the settlement's `{action, by, at, note}`. A punch that's already unsettled is left as it is.

To settle a punch that has `taken_back`, send `second: true`. For any other unsettled punch, `second` has to be false or left out, so settle the two kinds in separate requests. For a punch that's already settled, it makes no difference.

A settlement is `final`, and can't be taken back, only if it's the punch's second, or if it carried the punch into a period that has closed. Payroll has to correct a wrong one by hand, and the server keeps no record of that.

### Repeating a request

- If a repeated `register` gets `name_taken`, ask for a `new_token`.
- `end_conflict` goes by the number alone, so a repeat also ends a new conflict over that number. Check first in `clocks` that `disputed` is the same.
- `unsettle` goes by the position alone, so a repeat takes back a first settlement that was made in between.
- If a repeated `settle` gets `stale`, a clerk has taken a settlement back. Read its `taken_back` before you decide again.

## If you run the server

`stet build` writes the server to tmp/main. It takes these settings:

| Setting | What it does |
|-|-|
| `--listen HOST:PORT` | This is where clocks and clerks connect. |
| `--data DIR` | Everything is saved in this folder, which is `data` by default. Punches are kept for good. |
| `CLERK_TOKENS` | This variable lists the clerks, as comma-separated `name:token` pairs. |
| `DATA_THERE=1` | Set this variable after the first run, so that a wrong folder stops the server instead of starting it empty. |

The server exits with 2 for a bad setting, 3 if its data is in use, 4 if that's damaged, and 1 for any other failure.

- The server doesn't encrypt, so reach it from a job site through a VPN or a TLS tunnel.
- A clerk's token must be long and random, since wrong tries through a tunnel aren't limited.
- The server's own clock has to be right, since what it saved while that was wrong stays.
- Data that's cut short after a kill, as by a bad copy, or swapped while it's in use, can lose acknowledged punches.

### Data from older builds

The first start on an older build's data may check or rebuild the indexes of its punches, and requests wait for that. What the build didn't do shows in these ways:

- If it couldn't settle punches, those that it kept aside begin unsettled, so dismiss any that were already paid by hand. The periods that it closed have no `unsettled`.
- If it didn't look for duplicates, two copies that both went toward a period are both still paid. If both were kept aside, a clerk may carry either, but not both.
- If it kept no disputed punches, a conflict that it saved has no `disputed`.
- If it kept no time with a cited number, a clock's confirmed time stands for all the confirmations that it received.
- If it saved a time outside the years 0000 to 9999, that still comes back with a sign and a six-digit year, as in `-000001-12-31T23:00:00.000Z`, which isn't RFC 3339. It works in that form in a `fetch` or in `periods`. But repeating that `close` or resending that punch is `malformed`, and a stand-in for the punch would be a conflict, so the clock has to leave it out.

## What's proved

The proofs take the storage library's word for how its tables work. They don't show that a request has the memory, time or disk to finish, which is only tested.

### Every change

These are proved of every change that the server can save, including any that's added later. They're checked at run time too (src/rules/).

- A punch is saved only by its own clock's upload, just as it was sent. It's never changed or removed, apart from its records of settling, and each clock has one at most under each number.
- A punch is settled only if it's kept aside and unsettled, and a clerk lists its position, with `second` true just if it has `taken_back`. The record has that clerk's name, action and note and the server's time. No punch is carried that was kept aside as a `duplicate`, or whose time hasn't come.
- A settlement is taken back only if it's the punch's first, and a clerk lists its position in an `unsettle`. `taken_back` then has that clerk's name and note, the server's time and the settlement as it stood. Nothing else changes either record.
- A clock's confirmed time moves only when that clock confirms, with its current token. It moves forward, to the time that the clock gave, which has passed.
- Only a clock's own confirmation changes the number that it has cited as its last. It lowers it only if its `through` reaches both the confirmed time and the recorded time of the latest `missing`, and neither of those ever moves back.
- A clock is registered, given a new token or retired, and a period is closed, only when a clerk asks for just that. Retiring is final, and no clock is forgotten.
- A conflict begins only when the clock sends a second punch under a number, and records a punch that it sent there. It stays as it began until a clerk asks to end it, by its number.
- A period closes only if its cutoff has passed, and every clock in service has confirmed through it, with no conflict and no number missing. `closed_without` names just the retired clocks that would have held it up, apart from those retired before it began.
- A period's record never changes, and each begins where the last one ended. A new punch that's dated inside one is kept aside.

### The saved data as a whole

These are proved of data that began as an empty store. Nothing checks them at run time, or checks that an older build's data meets them (src/validity.stet and src/store_rules.stet).

- No punch is in two periods, and one that's dismissed or unsettled is in none. Any other, carried or never kept aside, waits until a period closes whose cutoff reaches its time, and is then in that one.
- No change alters which punches a closed period has, and the list of those kept aside only grows at its end.
- No change loses or alters a record of who settled a punch or took that back, when and why.
- No change saves a new punch, disputed punch, confirmed time or cutoff whose year in UTC is outside 0000 to 9999.
- A number counts as received exactly when a punch is saved under it.

### The functions that decide

These are proved of the function that decides each request. The code that passes it the request, and makes a reply of its answer, is only tested, apart from what's said here of an acknowledgment.

- An upload is accepted exactly when the clock's token is current, it has no conflict, the batch contradicts neither itself nor a saved punch, and it leaves 1,000 gaps at most.
- An upload with a current token that contradicts itself or a saved punch saves no punch, and leaves its clock with a conflict. A clock in service then holds up every period.
- An acknowledgment lists just the batch's numbers, and is only made once the store has reported them all saved.
- A new punch isn't kept aside if its clock is in service and it's dated between the last cutoff and now, unless another clock has delivered one like it.
- A clock in service with no conflict can confirm a past time exactly when it cites its highest number and none is missing.
- If it tries while a number is missing up to the one that it cites, the `missing` is recorded with its time, its confirmed time stays, and it holds up every period. It still does after any number of confirmations for earlier times (src/retry_proof.stet).
- A confirmation that's accepted, or refused as `missing`, sets the cited number, unless that would lower it and the clock has already given a later time in one of those. No other refusal changes the cited number.
- A `settle` that succeeds leaves each position settled as asked, and an `unsettle` leaves each unsettled. Both return those punches in order, and change no other.
- Settling one position is refused only for [the five reasons](#settling), in their order. The proof would allow `duplicate` for any copy from another clock, even an unpaid one.
- A `settle` that made a punch's first settlement never makes its second if it's repeated, whatever has happened in between (src/retry_proof.stet).
- Unsettling one position is refused exactly when nothing is kept aside there, its settlement is the punch's second, or a closed period has the punch.
- A `fetch` of a closed period is refused exactly when the period has no punch with `after`'s clock, number and instant.
- A carried punch's `period` is the closed period that it's in, if there is one.
- Once its cutoff has passed, the next period closes exactly when no clock holds it up, and a refusal names just the clocks that do.
- A clock's `status`, or its refusal, tells the caller nothing of any clock whose token it doesn't have, and no status gives a token away. That says nothing of timing, or of other replies.

### Finding punches

Punches are found through indexes on disk, which no proof can follow. So these are checked on every call, and a request that fails a check gets no punches and changes nothing.

- A period's page has only that period's punches, as they were saved, in order, and repeats none from an earlier page.
- A page of punches kept aside neither skips nor repeats one, and `settle` and `unsettle` find the punch at each position.
- A page of unsettled punches has only those, in order.
- No upload or carry pays a punch that another clock's copy pays.

The first three checks are proved to be enough for what they promise. The last is a second lookup in the same index, so it would miss a copy that the index had missed.

That a period's pages leave no punch out is proved only of the same lookup on a table in memory, and on condition that the store orders keys as Stet does (src/paging_proof.stet).

## What's only tested

Everything else is only tested. That includes:

- that what the store reports as saved survives crashes and power failures;
- that the indexes on disk miss nothing: no punch of a period, no unsettled punch and no copy from another clock;
- the limit on a clock's connections;
- the frames and their JSON, that a sign-in checks the token that was sent, and that only a clerk can fetch or list;
- a `settle` or an `unsettle` as a whole: its limits, that it succeeds if no position is refused, and that a refusal names the first one and saves nothing;
- that `register`, `new_token`, `retire` and `end_conflict` take effect;
- a period's count of `unsettled`, and the reason that's given for a hold-up or for keeping a punch aside.

The tests compare the server with a plain model, race its callers, fail its disk at each write, kill the built program while clocks drain, start it on older builds' data, and fill it with strangers and with one clock's connections. `stet prove` runs the proofs, and `stet test --scripts` runs the tests. slow/fullest.py, which is run by hand, makes every request with the most clocks and gaps that the quotas allow.
