# Reviews

## 2027-01-07, at 9a89293
**No bug found.** The cases under "For the owner to decide" all follow the written rules, but could
hurt a customer or cost a sale.

### What was tried
On the built program:
- Odd settings, bodies, labels, headers, methods and paths, and callers on each other's routes.
- 2,000 random histories of up to five computers, with clones, new parts, lost tickets, lost answers,
  passes, releases, upgrades and refunds. None ended with a shared seat, gained a seat by a pass, or
  was changed by a refusal.
- 80 computers racing for three seats, and one order sent 60 times at once. A kill during check-ins
  lost nothing that had been answered.
- A second server on the same data and a journal cut in half, which both refuse to start. Data
  reached through a link, and data saved by the first version, which both work.
- A license with 100 machines, 1,000 installations and 200 purchases, among 5,000 releases, with
  every machine idle (backdated by a scratch build) and one seat refunded. Refusing a new computer
  took about 40 ms. While that key flooded the service, another license waited at most 100 ms.

In scenes with a moved clock: idle machines with passes, twins, refunds, an outage and a power
failure, a renewal on February 29, refunds of stacked renewals, and a clock that's ahead.

### For the owner to decide
README.md doesn't describe the first four. "Twins" are computers that differ in just a part or two,
such as cloned virtual machines. `IDLE_DAYS` is 14.

1. **A computer that's used every day can lose its seat to the idle rule.** Two seats, with twins X
   and Y as machines 1 and 2. Y checks in last, and is then put away. X gets a new disk and a
   reinstall, is as like one machine as the other, and is taken for machine 2. It checks in daily
   for 20 days, while machine 1 goes idle. A new computer W replaces machine 1. Y comes back and
   keeps machine 2, and X gets 409 `no_free_seat`. It was Y that had been idle.
2. **A refused check-in doesn't count as being seen.** One seat and an upgrade, with X and Y as
   machines 1 and 2. The upgrade is refunded, and Y is refused daily for 20 days. The customer buys
   another upgrade, but Z checks in before Y does, and replaces machine 2. Y gets 409.
3. **A dual-boot computer counts twice if each system has its own disk,** and the app reports the
   system disk as README.md advises. With one seat and both tickets kept, starting them as A, B, A, B
   gives B 409. It can't be told from a clone, so the app may have to pick its disk another way.
4. **A borrower's pass denies the machine's own computer one.** Three seats, with twins U and V and
   an unrelated X as machines 1, 2 and 3. V loses its ticket and replaces a part, so machine 1 may be
   vacant. X's clone is noticed, borrows machine 1, and gets a 30-day pass. U comes back with its
   ticket and gets machine 1, but `unlike_hardware` while that pass lasts. The clone can run offline
   on U's seat meanwhile.
5. **An app that always asks for 30 days undoes much of `IDLE_DAYS` and of releasing.** X was idle
   for 15 days with a pass, and the new computer got 409 until the pass expired. A customer who
   released their only machine was refused on that same computer, with `held_until` 30 days away.
6. **Refunding the first purchase leaves all its seats if there's a renewal.** Sell 100 seats,
   renew, and refund the sale: the license still has 100. NOTES.md says so under "Other rules", but
   its rule 5 says that a refunded order gives no seat. In the other order, the renewal gets 403.
7. **Some clones run for free.** Five copies with the same labels all ran on one seat. So did two
   that passed one ticket between them, and one with no ticket and a new label each time. A clone
   can get a 30-day pass at its first check-in, before it's noticed, and can borrow a machine whose
   own computer is offline with a pass. A pass also outlasts the refund of its seat.
8. **Some honest computers are refused** when there's one seat: the original, if its clone used
   their ticket first; one that swaps a part as A, B, A, B with no ticket; one that gets a new board
   and disk at once; and one with no ticket, at its 501st new label.
9. **A clock that's ahead does lasting harm.** One check-in removed a machine that was in use and had
   a 30-day pass, and its computer got 409 once the clock was right. A release that was published
   meanwhile wasn't given to a license that had paid for it.

## 2027-01-07, second review, at c410721
**One bug, in README.md's instructions for running in public.** No wrong answer was found about
machines, passes, purchases or releases.

### Bug: the service won't start with the setting that README.md gives for a proxy
- **Input.** README.md says "In public, put it behind a proxy that ends TLS, and set
  `STET_BEHIND_PROXY=1`". So:

      DEVELOPER_TOKEN=choose-a-long-random-secret STET_BEHIND_PROXY=1 tmp/main

- **The right answer.** The service starts, since that's the only way to run it in public that
  README.md gives.
- **What it did.** It exited with 2 before it listened, and printed `error: STET_BEHIND_PROXY takes
  https or http, for how browsers reach the proxy in front, or none if there's no proxy. …`. With
  `https` it starts and serves, and warns that `HOSTS` isn't set, which README.md doesn't mention.

### What was tried
On the built program, where the first review didn't look:
- The settings and headers of a proxy, other values of `HOST`, 5,000 wrong keys, and 800 requests
  whose bodies stalled. Other licenses were still served.
- Passes with the longest labels of control characters, quotes and emoji, which OpenSSL verified, and
  400 licenses asking for passes at once.
- Up to 100 twins on 1 to 100 seats, in random order, with new parts, lost tickets and lost answers.
  With a seat each, none was refused. They always ended up with no shared seat.
- 50,000 licenses, beside one of the largest that checked in 20 times a second for three minutes.
  The data stayed under 1 GB, another license waited at most 0.6 s, and a restart after a kill took
  1 s and left the large license as it was.
- A noticed clone among 100 idle twins (backdated by a scratch build), with one seat refunded, so
  that every machine is tried in vain. Refusing it took 20 ms.
- A journal that can't grow, full memory, a killed key process (the service exits with 101), and a
  data folder that's replaced while in use.

A scratch copy of the matching rules, in Go, also ran about 13 million random histories of up to
seven computers. Activations only outnumbered computers where old parts went back in and answers were
lost too. The shortest such history is in item 5, and was confirmed on the built program.

### For the owner to decide
These follow the written rules, or come from the server library.

1. **A mistyped version gives away future releases, and can't be taken back.** Publish 11.0.0 for
   1.1.0, and then 1.1.0. A current license is told 11.0.0, and no route removes a release. As it may
   run "any lower one", that covers every real release up to 11.0.0, even after its updates end.
2. **Twins that each have a seat can be denied passes,** because they all start out as machine 1.
   With 30 seats and 30 twins that each ask once, 20 get `too_many_passes`. The last still gets it
   however often it asks, until another has checked in again. With two seats, twins X and Y differ in
   disk and network, and ask for 30 days as X, Y, X, Y. X then gets new memory, and is given
   `unlike_hardware` because of Y's first pass, though Y is machine 2 by then.
3. **A shop's notice can be lost.** A refund of `a-1` for order `A-1` gets 202, and the license goes
   on working. A renewal that comes before its sale gets 404, and unlike an early refund it isn't
   remembered, so the shop has to send it again.
4. **When the journal can't grow, no app can start without a pass.** With a limit on the size of
   files, a known computer's check-in and a refund both got 507, while /healthz still said `ok`.
   Nothing that had been answered was lost.
5. **Lost answers can lock out a computer that kept its ticket.** One seat, and a laptop whose
   `network` label changes in its dock. It checks in undocked, docked and undocked, and each answer
   is lost. Docked again, it gets 409 `no_free_seat`. README.md gives this case for lost tickets.
6. **README.md says nothing of backups, or of restoring one.** The service warns at its start that it
   knows of none. When the data folder was swapped for a copy while it ran, one more sale got 201
   before writes began to get 503, and that sale was missing after a restart.
