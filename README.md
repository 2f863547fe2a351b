# Time clock punch drain

A TCP server that collects stored punches from time clocks exactly once, and closes a pay period only after every clock has confirmed delivery through the cutoff.

## Running it

    stet build
    CLERK_TOKENS=pat:replace-with-a-random-token tmp/main --listen 127.0.0.1:7000 --data data

`CLERK_TOKENS` lists the clerks, as comma-separated `name:token` pairs. Everything is saved in the `--data` folder. The server doesn't encrypt, so reach it from a job site through a VPN or a TLS tunnel.

client.py sends messages by hand. In another shell:

    send() { ./client.py 127.0.0.1:7000 "$@"; }
    clerk='{"type":"clerk","token":"replace-with-a-random-token"}'
    token=$(send "$clerk" '{"type":"register","clock":"gate"}' | grep -Eo '[0-9a-f]{32}')
    gate='{"type":"clock","clock":"gate","token":"'$token'"}'

    # Refused: {"error":"held_up","clocks":[{"clock":"gate","reason":"unconfirmed"}]}
    send "$clerk" '{"type":"close","cutoff":"2026-01-15T00:00:00Z"}'

    send "$gate" \
      '{"type":"upload","punches":[{"number":1,"worker":"ann","kind":"start","at":"2026-01-12T08:00:00Z"}]}' \
      '{"type":"confirm","through":"2026-01-16T00:00:00Z","last_number":1}'
    send "$clerk" '{"type":"close","cutoff":"2026-01-15T00:00:00Z"}' \
      '{"type":"fetch","cutoff":"2026-01-15T00:00:00Z"}'

## The protocol

A frame is a four-byte big-endian length, and then that many bytes of JSON. Each request gets one reply, in order. Requests and replies name their kind in `type`, and a refusal has `error` instead. Times are RFC 3339, kept to the microsecond. A field marked `?` may be left out.

The first frame signs in, with `clerk {token}` or `clock {clock, token}`, and gets `welcome`.

| A clock sends | It gets | Or is refused with |
|-|-|-|
| `upload {punches: [{number, worker, kind, at}]}` | `acknowledged {numbers}`, once they're all on disk. It may then erase them | `conflict {number}`, `too_many_gaps` |
| `confirm {through, last_number}` | `confirmed {through, last_number}` | `missing {number}`, `not_last {number}`, `future {now}`, `conflict {number}`, `retired` |
| `status` | `status {clock, last_number, first_missing?, confirmed_through?, conflict?, retired?}` | |

A clock numbers its punches from 1, and may send them in any order, any number of times. `kind` is `start` or `stop`. To confirm, it cites the number of the last punch that it has made, or 0, and a time that isn't ahead of the server's.

| A clerk sends | It gets | Or is refused with |
|-|-|-|
| `register {clock}` | `token {clock, token}` | `name_taken`, `too_many_clocks` |
| `new_token {clock}` | `token {clock, token}`. The old one stops working | `unknown_clock` |
| `retire {clock, reason}` | its `status` | `unknown_clock` |
| `clocks` | `clocks {clocks}`, a status for each | |
| `close {cutoff}` | `closed {after?, cutoff, closed_by, closed_at, closed_without}` | `held_up {clocks: [{clock, reason}]}`, `already_closed {closed_through}`, `future {now}` |
| `periods {after?}` | `periods {periods}`, the next 20. `after` is the last one's cutoff | |
| `fetch {cutoff, after?}` | `punches {punches}`, the period's next 1,000 in order of time, each with its `clock`. `after` is the last punch, as it came | `unknown_period` |
| `fetch_aside {after?}` | `punches {punches}`, the next 1,000 that were kept aside, each with `aside {position, reason}`. `after` is the last one's position | |

- A period runs from just after the previous cutoff, up to and including its own. To read a list, ask until a page is empty.
- A clock holds a period up because it's `unconfirmed`, has a number `missing`, or has a `conflict`: it gave one number to two different punches.
- A punch is kept aside if it's dated in a `closed_period`, has a `future_date` over a day ahead, or comes from a `retired_clock`.
- A retired clock holds nothing up. `closed_without` names those that would have.
- After `try_later`, or no reply, a request may or may not have been saved, and it's safe to send it again. If a repeated `register` gets `name_taken`, ask for a `new_token`.
- The server hangs up after `malformed {detail}`, `too_long` and `bad_token`, and after five idle minutes.

## What's proved

These are proved of every change that the server can save, taking the storage library's word for how its tables work:
- A saved punch is never changed or removed, and each clock has one punch at most under each number.
- A new punch that's dated inside a closed period is marked as kept aside. A period's own record never changes, and each begins where the last one ended.
- A period closes only if its cutoff has passed, and every clock that isn't retired has confirmed through it, with no conflict and no number missing. A number counts as received only if a punch is saved under it.
- No clock is recorded as confirming a time that hasn't come yet.

These are proved of the functions that decide:
- When an upload is accepted, every punch in it is saved as it was sent. A new one isn't kept aside if its clock is in service and it's dated between the last cutoff and now.
- A clock in service with no conflict can confirm a past time exactly when it cites its highest number and none is missing.
- Once its cutoff has passed, the next period closes exactly when no clock holds it up, and a refusal names just the clocks that do.

The rest is only tested. That includes the frames and signing in, that a good upload is accepted, that conflicts are noticed, that replies wait for the disk and survive crashes and power failures, that a fetch returns each of its punches once, and `closed_without`. The tests compare the server with a plain model, race its callers, fail its disk at each write, and kill the built program while clocks drain.
