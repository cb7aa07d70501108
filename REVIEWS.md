# Reviews

## 2027-01-07, at 9a89293
**No bug found.** The cases under "For the owner to decide" all follow the written rules, but could
hurt a customer or cost a sale.

### What was tried
On the built program:
- Odd settings, bodies, labels, headers, methods and paths, and callers on each other's routes.
- 2,000 random histories of up to five computers, with clones, new parts, lost tickets, lost answers,
  passes, releases, upgrades and refunds. None ended with a shared seat, gained a seat by a pass, or
  was changed by a refusal.
- 80 computers racing for three seats, and one order sent 60 times at once. A kill during check-ins
  lost nothing that had been answered.
- A second server on the same data and a journal cut in half, which both refuse to start. Data
  reached through a link, and data saved by the first version, which both work.
- A license with 100 machines, 1,000 installations and 200 purchases, among 5,000 releases, with
  every machine idle (backdated by a scratch build) and one seat refunded. Refusing a new computer
  took about 40 ms. While that key flooded the service, another license waited at most 100 ms.

In scenes with a moved clock: idle machines with passes, twins, refunds, an outage and a power
failure, a renewal on February 29, refunds of stacked renewals, and a clock that's ahead.

### For the owner to decide
README.md doesn't describe the first four. "Twins" are computers that differ in just a part or two,
such as cloned virtual machines. `IDLE_DAYS` is 14.

1. **A computer that's used every day can lose its seat to the idle rule.** Two seats, with twins X
   and Y as machines 1 and 2. Y checks in last, and is then put away. X gets a new disk and a
   reinstall, is as like one machine as the other, and is taken for machine 2. It checks in daily
   for 20 days, while machine 1 goes idle. A new computer W replaces machine 1. Y comes back and
   keeps machine 2, and X gets 409 `no_free_seat`. It was Y that had been idle.
2. **A refused check-in doesn't count as being seen.** One seat and an upgrade, with X and Y as
   machines 1 and 2. The upgrade is refunded, and Y is refused daily for 20 days. The customer buys
   another upgrade, but Z checks in before Y does, and replaces machine 2. Y gets 409.
3. **A dual-boot computer counts twice if each system has its own disk,** and the app reports the
   system disk as README.md advises. With one seat and both tickets kept, starting them as A, B, A, B
   gives B 409. It can't be told from a clone, so the app may have to pick its disk another way.
4. **A borrower's pass denies the machine's own computer one.** Three seats, with twins U and V and
   an unrelated X as machines 1, 2 and 3. V loses its ticket and replaces a part, so machine 1 may be
   vacant. X's clone is noticed, borrows machine 1, and gets a 30-day pass. U comes back with its
   ticket and gets machine 1, but `unlike_hardware` while that pass lasts. The clone can run offline
   on U's seat meanwhile.
5. **An app that always asks for 30 days undoes much of `IDLE_DAYS` and of releasing.** X was idle
   for 15 days with a pass, and the new computer got 409 until the pass expired. A customer who
   released their only machine was refused on that same computer, with `held_until` 30 days away.
6. **Refunding the first purchase leaves all its seats if there's a renewal.** Sell 100 seats,
   renew, and refund the sale: the license still has 100. NOTES.md says so under "Other rules", but
   its rule 5 says that a refunded order gives no seat. In the other order, the renewal gets 403.
7. **Some clones run for free.** Five copies with the same labels all ran on one seat. So did two
   that passed one ticket between them, and one with no ticket and a new label each time. A clone
   can get a 30-day pass at its first check-in, before it's noticed, and can borrow a machine whose
   own computer is offline with a pass. A pass also outlasts the refund of its seat.
8. **Some honest computers are refused** when there's one seat: the original, if its clone used
   their ticket first; one that swaps a part as A, B, A, B with no ticket; one that gets a new board
   and disk at once; and one with no ticket, at its 501st new label.
9. **A clock that's ahead does lasting harm.** One check-in removed a machine that was in use and had
   a 30-day pass, and its computer got 409 once the clock was right. A release that was published
   meanwhile wasn't given to a license that had paid for it.
