# Notes

## Open questions
None.

## What must always hold
1. Replacing one part of my computer never uses up another activation.
2. Two diverging copies that both keep checking in count as two machines.
3. A license never runs on more computers than were paid for.
4. A release that was published during an update period that I paid for stays usable, unless that
   purchase is refunded. Refunding one purchase never takes away a release that another covers,
   whatever the clock says.
5. A refunded order gives no release and no seat, whether its refund or its sale came first, and no
   order counts twice. The exception is that an unrefunded renewal keeps the seats of a refunded
   sale.
6. Every answer names the newest release that I may run.
7. Nobody but the developer and whoever has my key can see or change my license.
8. A call that's turned away for coming too fast changes nothing, and still names my newest release.
9. Going offline never gains a seat. Machines that have a seat, together with any others that have
   an unexpired pass, released or not, never outnumber the seats, unless a refund took seats away or
   the developer ended a hold.
10. Every pass that's sent is already saved, and says only what its accepted check-in was entitled
    to.
11. Any two unexpired passes of one machine resemble each other.
12. Asking for a pass never affects which machine a computer is, or whether it's accepted.
13. `PASS_KEY` is never stored or shown.
14. A machine that isn't idle never loses its seat to another computer's check-in, and no machine
    does while that computer could get in without it.
15. A check-in that's refused removes no machine.
16. No version is published beyond the next one unless the developer confirms it.
17. While storage works, no request can make /healthz report a failure to save.
18. Nobody gets "Release a machine, or upgrade." unless some machine that has a seat could be
    released without a hold.

README.md gives the limits of the first two under "Where recognition falls short", what a pass means
for the others under "Where passes fall short", and what a restore undoes under "Backing up and
restoring".

## Other rules
- A year of updates ends on the same date and time a year later, in UTC, and one from February 29
  ends on February 28. A release at that very moment is outside it. Dates come from the server's
  clock.
- An early renewal starts when the paid time ends, and a late one starts when it's recorded. It
  covers the releases of the gap before it, just as a first purchase covers the earlier ones.
- An upgrade buys more computers. It adds no update time, and there are no editions.
- When a year is refunded, later renewals that haven't begun by its `refunded_at` move up to close
  the gap, but never to before that moment.
- A license with no unrefunded update period has no seats, and can't be renewed or upgraded.
- If a refund leaves more machines and holds than seats, the oldest keep theirs. The other machines
  show `has_seat: false`, and are refused until an older one is released without a hold, an older
  hold ends, or a seat is bought. The first in line also gets in if an idle one makes way for it.
- Machines can still be activated after the updates have ended.
- There's no limit on releasing machines. A released computer that checks in again is an unknown
  copy, and never gets its number back. If it resembles another machine, as a clone does, it shares
  that one until they've taken turns. Then, or if it resembles none, it needs a free seat.
- When a clone is noticed and no seat is free, the copy that came to the machine later is refused.
  That can be the original, if the clone used their shared ticket first. Releasing the machine gives
  its seat to whichever checks in next, once any hold has ended.
- If an unknown copy resembles several machines, it's taken for the closest, and the others may be
  vacant. So may a machine that a known copy resembles, unless that copy has run alongside the
  machine's last one. A copy that needs a machine of its own borrows such a machine, even if it's
  a clone of an unrelated one, and has to leave if that machine's computer comes back.
- Without a ticket, labels that a machine has since changed too much from are another computer.
- Only a machine that has a seat makes way. It may be the one that a noticed clone was sharing, and
  that clone is still told apart from the others that it has run alongside.
- The computer of a machine that made way may share a machine that it resembles, as a released one
  may, or replace an idle one in its turn.
- An accepted check-in of any copy on a machine keeps it from going idle, even a borrower's.
- `offline_days: null` gets 400, like any other value that isn't 1 to 30, and so does `jump: null`.
- An answer has `pass` and `no_pass` only if its check-in asked, and then one of them is null.
- A pass's `hardware` leaves out a part that was sent as null.
- A pass counts from when it's saved, even if its answer is lost. A shorter one never cuts an
  earlier one short.
- A hold that has ended comes back if the clock is set back, unless its seat may have been used
  since.
- `held_until` is the earliest end of any hold, even one that has no seat, so a seat may not be free
  by then.
- Ending a hold that isn't there, or has ended by itself, gets 404 `no_such_hold`.
- A refund that's sent again changes nothing, and a refunded order can't be used again.
- An order is 1 to 100 letters, digits, hyphens or underscores, and a machine's name is 1 to 100
  characters. A machine has the last name that any copy on it sent, even a clone that has since
  left.
- A license has at most 100 seats, 200 purchases and 1,000 installations, and past 500 it only takes
  more for a machine that has fewer than five. A check-in that has neither a known ticket nor known
  labels adds an installation, and a machine that's released or makes way takes its own along.
- Any call with a valid key counts toward its rate, even to a wrong path, except for /healthz and
  one that's over the rate. A key that replaces another starts with a whole burst.
- Whatever the rate, a license or the developer may have 100 calls open at once, and more get 429.
- /healthz counts a change that's refused because memory is full, and one that may or may not have
  been saved. It counts one that runs out of time only if no other has ended for ten seconds, so a
  queue isn't a failure. Its 60 seconds are real ones, whatever the clock is set to.
- An empty `CALLS_PER_SECOND` counts as not set. It and `IDLE_DAYS` may have spaces around them, or
  be written like `14.0`.
- Every answer to a valid key names a release, except for a 5xx, /healthz, and a request that isn't
  valid HTTP or is for another host.
- The developer is told a license's newest release, except in a refused sale, a 404 other than
  `no_such_hold`, or a refusal of a request that's malformed or too large.
- A customer's requests ignore an `idempotency-key`, so their answers are never stale. If the
  developer repeats one, they get the first answer as it was, or 409 if that had a license key.
