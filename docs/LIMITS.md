# Limits
This page says where the service can be fooled, and where it can refuse an honest customer.
[REFERENCE.md](REFERENCE.md) gives the rules that these follow from, and a few smaller limits beside
them. [OPERATING.md](OPERATING.md#backing-up-and-restoring) says what a restore forgets.

## Where recognition falls short
The service has to take an installation's word for its labels, and doesn't limit how often a part
may change. So **these clones aren't noticed:**
- One with exactly the same labels as its original, such as a virtual machine that was copied whole.
  They look like two systems or user accounts on one computer, until a label differs.
- One that drops its ticket and has a new label at every check-in. It looks like a reinstall on a
  new part.
- Two that pass one ticket between them, as through a synced folder. They look like a part that's
  swapped.

A clone that is noticed can also borrow a machine that seems to be vacant, even an unrelated one,
until that machine's own computer checks in again.

**One computer is counted twice,** or gets `no_free_seat` if the license is full, when:
- It swaps a part out, in and out again, as a laptop's dock may, and each time its ticket is lost or
  the answer never reaches it.
- It's dual boot, its two systems report different disks or other labels, and they take turns.
- Two user accounts on it take turns, and a part changes before each.
- It changes too much between two check-ins that are accepted. A refusal saves nothing, so parts
  that are replaced while it's being refused add up, just as if it had been offline.

The customer can then find the spare machine with `GET /license`, release it with
`DELETE /license/machines/:machine`, and check in again. With one seat, that's their only machine.
There's no limit on releasing, but a machine with an unexpired pass leaves a hold.

**A computer is also locked out** in these cases:

| When | It gets | The customer can |
|-|-|-|
| It keeps no ticket and has a new label at each start. Installations never expire, so it's refused once the license has 500 | `too_many_installations` | Release its machine, which removes that machine's installations |
| A clone used their shared ticket first, and no seat is free | `no_free_seat` | Stop the clone, release the machine and check in |
| A refund left more machines than seats, and it's among the newest | `no_free_seat` | Release an older machine, or buy an upgrade |
| Someone else has the key, and uses up its seats or its calls | `no_free_seat` or `too_many` | Ask the developer to replace the key, and release the strangers' machines |

## Where passes fall short
- **Refunds.** A computer that stays offline can run until its pass expires, up to 30 days, with the
  seat and the release that were refunded. So can one whose hold the developer has ended, alongside
  the computer that took its seat.
- **Clones that stay offline** aren't noticed, since that takes check-ins by turns. A pass works on
  any number of computers that resemble its labels. One that comes online just to ask can get passes
  of its own, within the limits of `no_pass`. And a clone can borrow a machine that seems to be
  vacant, and run online, while that machine's own computer runs offline. Two computers can then use
  that seat until the pass expires. If the borrower gets a pass, the machine's own computer may get
  `unlike_hardware` for as long as that lasts.
- **Twins can be denied passes, even with a seat each.** Computers that differ in just a part or
  two, such as cloned virtual machines, share one machine until they've taken turns, and the passes
  that they get meanwhile stay with it. So of 30 that each ask once, 20 get `too_many_passes`, and
  one may later get `unlike_hardware` because of another's pass.
- **Wrong clocks.** A computer whose clock is set back can use a pass for longer. The app can make
  that harder by saving the latest time that it has seen. For the server's clock, see below.
- **Releasing no longer cures a lockout at once** if that machine has an unexpired pass, as it will
  if the app always asks. That goes for each release under "Where recognition falls short": a spare
  machine, one with too many installations, a clone's, an older one after a refund, or a stranger's
  after a leaked key. It goes for moving to a new computer too. Unless another seat is free, the
  customer has to wait for the hold to end, buy an upgrade, or ask the developer to end it. So a
  customer who releases their only machine locks even that computer out. Asking for fewer days
  shortens the wait.
- **Changing `PASS_KEY`** calls no pass back, and an app can only verify those of a key that it has.

## If the clock is wrong
A refund of a recorded order counts as made at the latest of the clock, that license's `paid_at`
times, and the publication of each release that it covered. That moment is its `refunded_at`, and
decides which renewals have begun and where the others move to. So a refund never takes away a
release that another purchase covers.

Everything else is dated by the clock, which also says when passes and holds end and which machines
are idle. No date is corrected afterward. So keep it right, because a wrong one can still do this:

| What's recorded | With the clock behind | With the clock ahead |
|-|-|-|
| A sale | Its year ends early, and may cover no release | Its year ends late |
| A renewal | A late one starts too soon, and may already be over | It may start late, and cover the gap for free |
| A release | Licenses whose updates had ended may get it | Licenses that paid for it may not get it |
| A refund | It's dated too early, so the renewals that move can end sooner, and miss releases that are still to come | Renewals move up too little or not at all, so the customer keeps refunded time |
| A pass | It expires early, and may be useless | It expires late, and so does its hold, which the developer can end. The app may refuse it until its `issued_at` |
| A check-in or a machine's release | Passes and holds that have ended may still count | Passes and holds count as ended too soon, so a seat or an unlike pass may be given while one still works |
| A machine's `last_seen_at` | Once the clock is right, the machine is idle too soon, perhaps at once, until it checks in again | The machine is idle too late, and keeps its seat until then unless it's released or checks in again |
| A check-in that needs a seat | Idle machines don't look it, so it may get `no_free_seat` | Machines that are in use look idle, and their passes look expired. Each such check-in can remove one, with no hold, so its pass may still work beside the computer that took its seat |

A payment or a covered release that's dated ahead also dates that license's later refunds ahead,
even once the clock is right. `activated_at` and an early refund's `refunded_at` can be wrong too,
but decide nothing. To mend a misdated purchase, refund it and record it under a new order, which
for a sale means a new key. To mend a release that's dated ahead, publish it under a new version.

Setting the clock right doesn't bring back a machine that made way. Its computer needs a seat again,
so the customer may have to release the machine that replaced it. If the clock has been behind,
leave `IDLE_DAYS` unset until the computers that are in use have had time to check in again.
