# Notes

## Open questions
- **Do two copies with exactly the same labels count as "diverging"?** Here they don't, since they
  look the same as two systems or two user accounts on one computer. So a virtual machine that's
  cloned along with all of its labels is one machine until a label differs.
- **What does an upgrade buy?** Here it's more computers. It adds no update time, and there are no
  editions.
- **What's left if the first purchase is refunded and a renewal isn't?** Here the license goes on,
  since the renewal's releases have to stay usable. To end a license, refund its renewals too.
- **Does a late renewal cover the releases of the gap before it?** Here it does, just as a first
  purchase covers the releases that came before it.

## What must always hold
1. Replacing one part of my computer never uses up another activation.
2. Two diverging copies that both keep checking in count as two machines.
3. A license never runs on more computers than were paid for.
4. A release that was published during an update period that I paid for stays usable, unless that
   purchase is refunded.
5. Nobody gets updates or computers from a purchase that was refunded, or from one order twice.
6. Every answer names the newest release that I may run.
7. Nobody but the developer and whoever has my key can see or change my license.
