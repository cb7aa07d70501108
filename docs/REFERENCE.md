# Reference
This page is for whoever writes the app, the shop or the build system that calls the service.
[LIMITS.md](LIMITS.md) says where these rules fall short.

## Routes
These take the developer's token, and are for a build system and a shop:

| Route | Body | What it does |
|-|-|-|
| `POST /releases` | `version`, and optionally `jump` | Publishes a release, dated now. A version is three numbers |
| `POST /licenses` | `order`, `seats` | Sells a license, whose id is the order. The answer has its `key`, which is shown only once |
| `GET /licenses/:id` | | Shows its machines, its holds, and its purchases with the newest release that each covers |
| `POST /licenses/:id/renewals` | `order` | Adds a year of updates |
| `POST /licenses/:id/upgrades` | `order`, `extra_seats` | Adds computers |
| `POST /orders/:order/refund` | | Withdraws that purchase, even if it hasn't been recorded yet |
| `POST /licenses/:id/key` | | Replaces a key that was lost or has leaked |
| `DELETE /licenses/:id/holds/:machine` | | Ends a hold, for a computer that died or was stolen |

These take a license key, and are for the customer and the app:

| Route | Body | What it does |
|-|-|-|
| `POST /license/check-ins` | `hardware`, and optionally `ticket`, `name` and `offline_days` | Recognizes or activates the computer. The app may run if it gets 200, or has a valid pass |
| `GET /license` | | Shows the license |
| `DELETE /license/machines/:machine` | | Releases a machine, which frees its seat once its passes have expired |

### Health
`GET /healthz` is open to anyone. It gets 503 for 60 seconds after any change that storage couldn't
save, and then 200 again, and it may lag by a second. Check-ins are changes too, so **while nothing
can be saved, no app can start without a pass.** /healthz doesn't try the disk itself, and a restart
clears it, so a 200 only says that nothing has failed lately. Check it more than once a minute.

### Answers and refusals
Answers about a license, and refusals of a customer, have `newest_release`. The customer may
run that version and any lower one, and it's null if there's none. A refusal has `error` and
`message` too. A check-in is refused with 409 `no_free_seat`, 409 `too_many_installations` or 403
`license_refunded`, and an order that's sent again gets 409 `order_recorded`.

### Versions
A version above the highest one published has to be its next: one number goes up by one, those
before it stay, and those after it are 0. After 1.4.2, that's 1.4.3, 1.5.0 or 2.0.0. Any other
higher version gets 409 `version_jump`, unless the body has `"jump": true`. **A slip that's a next
version gets through,** such as 2.0.0 for 1.5.0, and so does one in the first release or in a lower
version. A release is never removed, and a license that covers it may run every version up to it.

### Refunds
A refund of an order that isn't recorded yet gets 202, with `order` and `refunded_at`, and is
remembered for good. A sale, renewal or upgrade with that order then gets 409 `order_refunded`. A
refund of text that can't be an order gets 404. **A shop's notice can still be lost.** An order's
case matters, so a refund of `a-1` gets 202 and leaves `A-1` working. A renewal or an upgrade that
comes before its sale gets 404 and isn't remembered, so the shop has to send it again.

**Refunding a sale leaves its seats if a renewal stands.** To end a license, refund its renewals
too.

### Calling too fast
A key may make 20 calls a second, over all routes and connections together, with bursts of up to
five seconds' worth. So 100 computers can start at once. A call beyond that changes nothing, and
gets 429 `too_many`, with the seconds to wait in `Retry-After`. The app should then try again with
the same ticket. Other licenses and the developer aren't held back.

## How a computer is recognized
`hardware` has an opaque label of up to 128 bytes for at least four of these parts. If a computer
has several of one, the app should always report the same one, with the same label, whichever system
it's running on. For a disk, that could be the built-in one with the lowest serial number. The
system disk won't do, since a dual-boot computer may have one for each system.

| Part | `board` | `disk` | `network` | `cpu` | `gpu` | `memory` |
|-|-|-|-|-|-|-|
| Weight | 4 | 3 | 2 | 2 | 2 | 2 |

A computer is a known machine if 60% of the weight matches that machine's last check-in, counting
each part that either of them has.

**The app should save each answer's `ticket`, and send it with its next check-in.** That's what
tells a part that's swapped back and forth from two copies that take turns. A copy with an old
ticket or none, as after a reinstall, a restored backup or a lost answer, shares the machine that it
resembles. Once two copies with different labels have checked in as A, B, A, B, then B needs a seat
of its own.

## Idle machines
Customers replace a computer and forget to release the old one. To have it make way by itself, set
`IDLE_DAYS` to a whole number from 1 to 365. If that's left out or empty, no machine is ever idle,
and any other value stops the service from starting.

A machine is idle from the very moment that many times 24 hours have passed since its
`last_seen_at`, which is its last accepted check-in. That changes nothing by itself, so its computer
can come back as usual.

When a check-in would get `no_free_seat`, an idle machine gives up its seat instead, and the
check-in is accepted. If several could, it's the one that was seen longest ago, and a tie goes to
the lowest number. Every accepted check-in's answer has `replaced_machine`, which is that machine's
number, or null.

At most one goes, and only if that lets this computer in. Otherwise the check-in is refused, and
nothing changes. So:
- **A machine with an unexpired pass stays,** since its computer may be running offline. The next
  idle one goes instead. If the app always asks for 30 days, no machine makes way sooner than that,
  whatever `IDLE_DAYS` says.
- **If a refund left more machines and holds than seats,** a seat that's given up goes to the next
  in line. An idle machine then makes way for that machine's computer, but not for a new one.

The machine leaves the license for good, with no hold. If its computer comes back, it's an unknown
copy and never gets its number back, just as after a release. So computers that are each used less
often than `IDLE_DAYS` can take turns on one seat.

**A computer that's used every day can still lose its seat:**
- If it's taken for its twin, which differs in just a part or two, as after a reinstall on a new
  disk. Its own machine then goes idle and may make way, and it's refused once the twin comes back.
- If its check-ins are refused, as after a refund, since those don't count as being seen. Once a
  seat is bought, another computer that checks in first can replace it.

`IDLE_DAYS` also applies to machines that were last seen before it was set, and time counts while
the service is down. **A wrong clock can cost a computer that's in use its seat,** as
[LIMITS.md](LIMITS.md#if-the-clock-is-wrong) explains.

## Running offline
A check-in with `offline_days`, a whole number from 1 to 30, gets a `pass`, even after the updates
have ended. That's two pieces of unpadded base64url, joined by a dot: the bytes of a JSON object,
and their Ed25519 signature. If the service [offers passes](OPERATING.md#offering-passes), this
gets one and verifies it, in the shell that ran the README's example:

    pass=$(curl -s 127.0.0.1:8080/license/check-ins -H "Authorization: Bearer $key" --json \
      '{"offline_days": 14, "hardware": {"board": "9f2c", "disk": "41aa", "cpu": "07be", "gpu": "d310"}}' |
      sed 's/.*"pass":"\([^"]*\)".*/\1/')
    decode() {
      printf '%s==' "$1" | head -c $(((${#1} + 3) / 4 * 4)) | tr '_-' '/+' | openssl base64 -d -A
    }
    decode "${pass%.*}" >pass.json
    decode "${pass#*.}" >pass.sig
    openssl pkeyutl -verify -pubin -inkey pass-public.pem -rawin -in pass.json -sigfile pass.sig

It prints `Signature Verified Successfully`, and pass.json looks like this:

    {"license":"A-1001","machine":1,"hardware":{"board":"9f2c","disk":"41aa","cpu":"07be","gpu":"d310"},
     "newest_release":"1.0.0","issued_at":"2027-01-06T09:00:05.120Z","expires_at":"2027-01-20T09:00:05.120Z"}

Asking never affects which machine a computer is, or whether it's accepted. An accepted check-in may
still have `pass` null, and then `no_pass` is the first of these that applies:

| `no_pass` | Why |
|-|-|
| `not_offered` | `PASS_KEY` isn't set |
| `unlike_hardware` | The machine has an unexpired pass whose labels these don't resemble, by the 60% rule |
| `too_many_passes` | The machine's unexpired passes have ten different sets of labels, and this is another |

### What the app should check
When it can't get a 200, the app may run if its pass meets all of these:
1. **Signature.** It verifies with the public key that's built into the app. Check the decoded bytes
   as they are, before reading them as JSON.
2. **Dates.** The time is before `expires_at`, since the pass has expired at that very moment, and
   isn't before `issued_at`, give or take a few minutes for the computer's clock.
3. **Version.** The app's own is no higher than `newest_release`, comparing the three numbers in
   turn. If that's null, no version may run.
4. **Resemblance.** The parts whose labels match the pass's `hardware` weigh at least 60% of those
   that either has, by the weights above. So a part can be replaced while offline.

### When to keep a pass
The app should check in and ask whenever it's online, and then:

| On | It should |
|-|-|
| 200 with a pass | Save that one in place of the old |
| 200 with no pass | Keep the old one, unless the answer has another `machine` or a lower `newest_release` |
| 403 `license_refunded` or 409 `no_free_seat` | Discard it, and stop |
| 401, as after the key is replaced | Keep it, and ask the customer for the new key |
| No answer, 429, a 5xx or anything else | Keep it, and try again later |

### Holds
A pass can't be called back. Each machine shows `offline_until`, the latest expiry of its unexpired
passes, or null. If it's released before then, it leaves a hold, which ends by itself at that time.
A hold counts for seats just as its machine would have, in the same place among the oldest. But
nobody is recognized as it or borrows it, not even its own computer, and `machine_count` leaves it
out.

A license shows its `holds`, oldest machine first, each with `machine`, `name` and `offline_until`.
Passes and holds outlast a refund, a replaced key and a restart, with or without `PASS_KEY`.

A `no_free_seat` refusal has `held_until`, the earliest end of a hold, or null. Its message is
"Every seat is in use. Release a machine, or upgrade." if some machine that has a seat has no
unexpired pass. Otherwise it's "Every seat is kept for an offline pass. Upgrade, or wait until a
released machine's pass has expired."
