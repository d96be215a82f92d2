# Reviews

## 2027-01-09, at c95e335

**No bug found.** I read the code, and tried these on the built server:
- About 40,000 random answers, moves, revisions, retries and new terms, by three rivals with up to
  ten homes each, on days when the clocks change, with over 200 kills and restarts. A separate model
  checked approvals, drives, private showings, visiting hours and the times turned down.
- Odd times (offsets, leap seconds, the years 0 and 9999), speeds, zones, names, JSON and cursors,
  and homes at the poles and across the date line.
- A stranger, a rival and a manager on each route to someone else's tour or request, repeated keys,
  60 tours after one home at once, and a slower speed that races an acceptance.
- Ten-home, 24-hour tours with scattered hours, of which the slowest took 41 ms, and README.md's
  example.

I didn't move the clock, so for expiry, removal and tours under way, I only read the code and its
tests.

### For the owner to decide
README.md or NOTES.md allows each of these, but each could hurt a user. I saw them all. Worst first:

1. **Taking an agent's approval back doesn't stop their visits.** Sue plans two homes, and loses her
   approval. The second occupant is then sent a request in her name, and accepts it. Nothing tells
   occupants that she's no longer approved, and a manager who tries to cancel a former agent's tour
   gets 404.
2. **Anyone can list anyone's address, and approve showings there.** Olga and Pia both list
   "12 Elm", and each accepts a private showing at 13:00 for a different agent. A listing doesn't
   say whose it is, so an agent can't tell which is real. Nor can a listing be removed, or its
   address or place corrected.
3. **A manager's leaked password can't be shut out.** After a restart with a new `ADMIN_PASSWORD`,
   only the old one works. With a new `ADMIN_NAME`, the old manager still approves agents.
4. **A rival can work out where a tour goes.** He plans a tour of each of two homes at the times
   that Ann holds, and both are `unavailable`. She cancels, and both turn `requested` within a
   second. This still works after he has lost his approval.
5. **A name can pass for another.** With `ann` taken, someone joins as `аnn`, with a Cyrillic first
   letter. A manager who pastes that name approves them, and the reply looks the same as for Ann.
6. **A tour can't be slowed once its showings are accepted back to back.** In the ticket's case 1,
   Olga accepts Elm at 13:55. `speed_kph` 25 then gets 409 `accepted_stop`, whose message says to
   take a showing off, though asking to move one could do. So after roadworks, the itinerary still
   shows the old drive. This is the open question in NOTES.md.
7. **One occupant can put another's home off a tour for good.** The better-ranked home's occupant
   switches hours between 13:00–13:45 and 16:15–17:00, 22 times. The other, open 13:00–13:30 and
   16:30–17:00, is sent 20 requests and ends as `asked_too_often`. A retry gets 409 `closed`.
8. **An agent can be booked in two places at once.** Ann's two tours have showings accepted in
   London and in Leeds, both at 13:00, with no warning.
9. **A home that turns private can still get two parties at once.** Two shared requests for 13:00
   are open when Olga makes her home private, and she can accept both. Each does show `is_private`
   false.

## 2027-01-09, at eaadf12

**One bug found.** I looked where the last review didn't, and ran the built server with its clock
shifted:
- About 20,000 random steps before, during and after four rivals' tours, with 6,400 jumps of the
  clock, 1,900 outages and 95 upgrades from three older builds. A separate model checked notice,
  expiry, removal, showings that have begun, each revision's verdict, and that no better set of
  homes would fit.
- Tours under way, by hand, and the clock set back, a key repeated after 23 hours and a restart, and
  old sessions.
- Data files cut short, changed, missing or behind a link, a second server on the same data, and a
  full store. No loss went unreported.
- A search of over 100,000 ten-home tours for a slow plan, which found none.
- Visiting hours in every time zone, in January and July. They match Python's, but for some in
  Canada, Cuba and Morocco. Python's zone data was older (2025b against 2026f), so I couldn't judge
  those.

### Bug: during a tour, a showing is booked sooner than the agent can drive there
All homes are at longitude 0, in UTC, and need no notice. The speed is 30, and showings last 30
minutes.

| Home | Latitude | Open |
|-|-|-|
| Oak | 51.50 | 13:00–13:30 |
| Elm | 51.58 | 14:00–14:30 |
| Ash | 51.42 | 13:00–17:00 |
| Far | 51.26 | 16:00–17:00 |

**Input.** Ann plans Oak, Elm and Ash, in that order, from 13:00 to 15:00. Oak is accepted at 13:00
and Elm at 14:00, and Ash is `no_room`. On the day, at 13:55, Elm's occupant calls the showing off.

**The right answer.** Ash isn't asked for a time that Ann can't make. By the service's own estimate,
it's 23 minutes from Oak and 41 from Elm, where her itinerary has just sent her. So she can't be
there before 14:18 even if she never left Oak, or before about 14:36 from Elm. NOTES.md's rule 2 is
"I always have time to drive from one stop of my tour to the next", and SPEC.md promises enough
driving time.

**What it did.** It requested Ash at 14:10, 15 minutes away, and the occupant's acceptance booked
it. The itinerary shows Oak at 13:00 and Ash at 14:10, with `drive_minutes` 23 and no warning. Those
two times are far enough apart, as is proved, but Ann would have had to set off at 13:47, before Ash
was on her tour.

A suggestion does it too, with no home called off. At 10:00 on the day, Ann plans Oak and Far from
13:00 to 17:00. Oak is accepted at 13:00, and Far is requested at 16:00. At 14:15 its occupant
suggests 14:30, which is booked at once, with `drive_minutes` 59. Ann had no reason to leave Oak
before 15:01, and would arrive at 15:14, after the showing has ended.

### For the owner to decide
These add to the list above. README.md or NOTES.md allows each, and I saw them all. Worst first:

10. **A stranger can fill the store.** With `STET_MEMORY=256M`, 26 new accounts listed 25,450 homes
    in 18 seconds. A new tour then got 507, and joining got 503, though answers and canceling still
    worked. A restart made room for a tour, but nobody can remove those homes or accounts.
11. **An occupant can start a tour hours early, on 15 minutes' notice to its agent.** Ann's window
    opens at 13:00, and her only stop is requested at 16:00. At 12:45 its occupant suggests 13:00,
    which is booked at once. She only finds out if she reads her itinerary again.
12. **A suggested time can't be taken up inside the home's notice period.** Oak needs a day's
    notice. At 09:00 on the day, its occupant suggests 16:45, which overruns the tour. Ann moves the
    end to 18:00, but Oak stays `unavailable`, even after a retry, though both want that time.
13. **Shortening a showing can lose the home.** That same Oak has an open request for 13:00. At
    09:00, Ann cuts it from 30 minutes to 25. The request is withdrawn, it's too late to give notice
    of another, and going back to 30 doesn't help.
14. **The agent never sees a time that's suggested in answer to a move, unless it's booked.** Ann
    asks to move to 16:00, and the occupant offers 16:45, which overruns the tour. Her itinerary is
    then just as it was before she asked, so she can't tell that a later end would do.
