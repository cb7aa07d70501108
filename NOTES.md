# Notes

## Open questions
None.

## What must always hold
1. Replacing one part of my computer never uses up another activation.
2. Two diverging copies that both keep checking in count as two machines.
3. A license never runs on more computers than were paid for, and going offline never gains a seat.
   Machines that have a seat, together with any others that have an unexpired pass, released or not,
   never outnumber the seats, unless a refund took seats away or the developer ended a hold.
4. A release that was published during an update period that I paid for stays usable, unless that
   purchase is refunded. Refunding one purchase never takes away a release that another covers,
   whatever the clock says.
5. A refunded order gives no release and no seat, whether its refund or its sale came first, and no
   order counts twice. The exception is that an unrefunded renewal keeps the seats of a refunded
   sale.
6. Every answer names the newest release that I may run. That includes a call that's turned away for
   coming too fast, which changes nothing.
7. Nobody but the developer and whoever has my key can see or change my license.
8. Every pass that's sent is already saved, and says only what its accepted check-in was entitled
   to.
9. Any two unexpired passes of one machine resemble each other.
10. Asking for a pass never affects which machine a computer is, or whether it's accepted.
11. `PASS_KEY` is never stored or shown.
12. A machine only loses its seat to another computer's check-in if it's idle, that check-in is
    accepted, and that computer couldn't have got in without it.
13. No version is published beyond the next one unless the developer confirms it.
14. While storage works, no request can make /healthz report a failure to save.
15. Nobody gets "Release a machine, or upgrade." unless some machine that has a seat could be
    released without a hold.

docs/LIMITS.md gives the limits of the first two, and what a pass means for the others.
docs/OPERATING.md says what a restore undoes.

## Other rules
SPEC.md, README.md and the pages in docs/ give the rest.

Purchases:
- A year of updates ends on the same date and time a year later, in UTC, and one from February 29
  ends on February 28. A release at that very moment is outside it.
- An upgrade adds no update time, and there are no editions.
- The renewals that move up after a refund never start before its `refunded_at`.
- A license with no unrefunded update period can't be renewed or upgraded.
- An order is 1 to 100 letters, digits, hyphens or underscores, and a license has at most 100 seats
  and 200 purchases.

Machines:
- Machines can still be activated after the updates have ended.
- A machine that a refund has left without a seat shows `has_seat: false`.
- An unknown copy that resembles several machines is taken for the closest, and the others may be
  vacant. So may a machine that a known copy resembles, unless that copy has run alongside the
  machine's last one.
- Without a ticket, labels that a machine has since changed too much from are another computer.
- An accepted check-in of any copy on a machine keeps it from going idle, even a borrower's.
- A machine's name is 1 to 100 characters. It's the last that any copy on it sent, even a clone that
  has since left.
- A check-in adds an installation if it has neither a known ticket nor known labels, and a license
  has at most 1,000.

Passes and holds:
- An answer has `pass` and `no_pass` only if its check-in asked, and then one of them is null.
- A pass's `hardware` leaves out a part that was sent as null.
- A pass counts from when it's saved, even if its answer is lost.
- A hold that has ended comes back if the clock is set back, unless its seat may have been used
  since.
- `held_until` may be the end of a hold that has no seat, so a seat may not be free by then.
- Ending a hold that isn't there, or has ended by itself, gets 404 `no_such_hold`.

Requests:
- `offline_days: null` and `jump: null` get 400.
- Any call with a valid key counts toward its rate, even to a wrong path, except for /healthz and
  one that's over the rate. A key that replaces another starts with a whole burst.
- Whatever the rate, a license or the developer may have 100 calls open at once, and more get 429.
- An answer to a valid key names no release if it's a 5xx, or is to /healthz or a request that isn't
  valid HTTP or is for another host. Nor does the developer's, if it's a refused sale, a 404 other
  than `no_such_hold`, or a refusal of a request that's malformed or too large.
- A customer's requests ignore an `idempotency-key`, so their answers are never stale. If the
  developer repeats one, they get the first answer as it was, or 409 if that had a license key.

Operating:
- /healthz counts a change that's refused because memory is full, and one that may or may not have
  been saved. It counts one that runs out of time only if no other has ended for ten seconds, so a
  queue isn't a failure. Its 60 seconds are real ones, whatever the clock is set to.
- An empty `CALLS_PER_SECOND` counts as not set. It and `IDLE_DAYS` may have spaces around them, or
  be written like `14.0`.
