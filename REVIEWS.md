# Reviews

## 2027-01-09, at c95e335

**No bug found.** I read the code, and tried these on the built server:
- About 40,000 random answers, moves, revisions, retries and new terms, by three rivals with up to
  ten homes each, on days when the clocks change, with over 200 kills and restarts. A separate model
  checked approvals, drives, private showings, visiting hours and the times turned down.
- Odd times (offsets, leap seconds, the years 0 and 9999), speeds, zones, names, JSON and cursors,
  and homes at the poles and across the date line.
- A stranger, a rival and a manager on each route to someone else's tour or request, repeated keys,
  60 tours after one home at once, and a slower speed that races an acceptance.
- Ten-home, 24-hour tours with scattered hours, of which the slowest took 41 ms, and README.md's
  example.

I didn't move the clock, so for expiry, removal and tours under way, I only read the code and its
tests.

### For the owner to decide
README.md or NOTES.md allows each of these, but each could hurt a user. I saw them all. Worst first:

1. **Taking an agent's approval back doesn't stop their visits.** Sue plans two homes, and loses her
   approval. The second occupant is then sent a request in her name, and accepts it. Nothing tells
   occupants that she's no longer approved, and a manager who tries to cancel a former agent's tour
   gets 404.
2. **Anyone can list anyone's address, and approve showings there.** Olga and Pia both list
   "12 Elm", and each accepts a private showing at 13:00 for a different agent. A listing doesn't
   say whose it is, so an agent can't tell which is real. Nor can a listing be removed, or its
   address or place corrected.
3. **A manager's leaked password can't be shut out.** After a restart with a new `ADMIN_PASSWORD`,
   only the old one works. With a new `ADMIN_NAME`, the old manager still approves agents.
4. **A rival can work out where a tour goes.** He plans a tour of each of two homes at the times
   that Ann holds, and both are `unavailable`. She cancels, and both turn `requested` within a
   second. This still works after he has lost his approval.
5. **A name can pass for another.** With `ann` taken, someone joins as `аnn`, with a Cyrillic first
   letter. A manager who pastes that name approves them, and the reply looks the same as for Ann.
6. **A tour can't be slowed once its showings are accepted back to back.** In the ticket's case 1,
   Olga accepts Elm at 13:55. `speed_kph` 25 then gets 409 `accepted_stop`, whose message says to
   take a showing off, though asking to move one could do. So after roadworks, the itinerary still
   shows the old drive. This is the open question in NOTES.md.
7. **One occupant can put another's home off a tour for good.** The better-ranked home's occupant
   switches hours between 13:00–13:45 and 16:15–17:00, 22 times. The other, open 13:00–13:30 and
   16:30–17:00, is sent 20 requests and ends as `asked_too_often`. A retry gets 409 `closed`.
8. **An agent can be booked in two places at once.** Ann's two tours have showings accepted in
   London and in Leeds, both at 13:00, with no warning.
9. **A home that turns private can still get two parties at once.** Two shared requests for 13:00
   are open when Olga makes her home private, and she can accept both. Each does show `is_private`
   false.
