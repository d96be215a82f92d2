# Notes

## Open questions
None.

## Rules that must always hold
1. A showing that I accepted never moves unless I approve the new time, and nobody but me can
   accept a showing of my home.
2. I always have time to drive from one stop of my tour to the next.
3. Nobody else is in the home during a private showing.
4. Occupants and rival agents never learn who my buyer is, or where else my tour goes. The limit is
   that an agent can tell that a time is held, and might guess something from times that come free
   together. We trust approved agents that far, and a former agent for the tours that they still
   have. Releases aren't delayed to hide it.
5. I'm only asked for a time that's in my visiting hours or that I suggested, and with the notice
   that I need. For a time that I suggested, that's 15 minutes.
6. A home is never left out of my tour to make room for an unconfirmed one that I ranked lower.
7. A time that no tour is going to use doesn't stay held at my home.
8. Only a manager decides who is an agent.
9. Only someone who is an approved agent at that moment can start a tour or ask for a move.
10. If I'm not an agent and have no tour, I'm never shown a home that isn't mine, and can't ask what
    is free there.
11. Revising or retrying never moves, resizes or ends an accepted showing, and never accepts one.
12. Once I decline a tour's showing, that tour never asks for my home again. Declining a move only
    turns down that time.
13. Only a tour's own agent, approved at that moment, can revise it, change its speed or retry a
    home. A tour's agent, buyer and privacy never change.
14. The drives in my itinerary are worked out at the speed that it shows.
15. Unless I name the time myself, my tour never asks for or books a new time that I couldn't reach,
    leaving now, from each home where it has had a showing accepted.
16. I'm never shown that an agent is approved when they aren't, except in the repeat of an
    `idempotency-key`'s first reply. Beyond that, what I'm shown of a request depends on that
    request alone.
17. A manager who has been replaced can never again change who is an agent.

## Other rules
- With no members yet, the service won't start if `ADMIN_NAME` is set and the manager can't be
  added. Later on, it logs a warning and starts.
- Data from before managers were replaced may have several. They all stay until a start adds
  another.
- On `/agents/:name`, a member who isn't a manager gets 403 `forbidden`, and a caller who isn't
  signed in gets 401, as on other routes.
- `not_agent` comes before any complaint about the homes or the times, and before the repeat of an
  `idempotency-key`'s first reply.
- Setting the terms of someone else's home gets 403 for an agent, and 404 for anyone else.
- A former agent's tours are still planned again, and still send their requests. A move that was
  already asked for can still be accepted. A manager can't cancel them.
- An agent can hold a home's whole afternoon, until its occupant declines or the request expires.
  Nothing checks that they need it.
- Occupants see the agent's name, so those who compare notes can tell that one agent visited both.
- One agent's tours aren't checked against each other, so an agent can be booked in two places at
  once.
- A drive takes 5 minutes to park, plus the straight-line distance at the tour's `speed_kph`. That's
  an estimate, which knows nothing of rivers or traffic. A tour begins at its first home and ends at
  its last.
- One home outweighs any number of lower-ranked ones, unless they're accepted. Among plans with the
  same homes, the best takes back the fewest requests, then drives least, then ends soonest.
- The service proposes starts on multiples of 5 minutes. People may name any whole minute.
- Notice runs from when a request is sent, and is at least 15 minutes. A suggested time only has to
  be 15 minutes away, when it's suggested and whenever it's asked for, and may be outside visiting
  hours.
- A move to a suggested time needs only 15 minutes' notice too, but has to be in visiting hours. A
  stop remembers the latest suggestion in answer to a move, and the latest in answer to any other
  request.
- The drive of rule 15 goes by the tour's present speed. A home counts for as long as the tour
  lasts, on its list or off it, unless its showing had already ended in data from before that rule.
  Accepting one home can so put another's planned time out of reach, even a better-ranked one's.
- The hardest home has the fewest possible starts, then the least time left to ask, then the best
  rank. That time goes by its notice or the drive of rule 15, whichever is longer.
- The next request goes out when no other is open, or after 30 minutes of silence. A home with an
  hour or less left to ask is asked at once, along with any harder ones.
- A request expires after a day, or when the showing would start. Its home then leaves the tour
  until it's retried.
- A request that has to move is withdrawn, and a new one is sent in its turn. A tour asks for a home
  at most 20 times, apart from moves and suggestions that are booked at once. The last request only
  gives way to a higher-ranked home, a move or a revision, and if it's withdrawn, or its suggestion
  isn't booked, the home leaves the tour for good.
- An occupant can use up the 20 requests of a lower-ranked home on the same tour, by changing their
  own hours again and again. That home is then off the tour for good.
- A suggestion ends its request, and counts as approval of the suggested time. It's booked unless
  it's outside the tour or out of reach, or would cost an accepted stop, a pending move or a
  higher-ranked home, as it may by putting that home out of reach. The home then stays off the tour
  until a later plan has room for that time, when its occupant is asked for it, or until the
  suggestion is forgotten. Retrying the home or lengthening its showing forgets it, and shortening
  the showing doesn't.
- The service never proposes a time that overlaps one that the occupant has turned down on that
  tour, by suggesting another or by declining a move. They can still suggest such a time, and be
  asked for it once it fits, and the agent can still ask to move to it. A home with no other time is
  `unavailable`. This goes by the home, even if its occupant has another on the tour.
- A suggestion that clashes with another viewer's hold, even a planned one, is refused, and leaves
  the request open.
- An agent can ask to move an accepted showing to a time that the home's terms allow, up to 20
  times. Both times are held, and unconfirmed stops give way. The old time stands unless the
  occupant accepts, or suggests a time that's in reach and for which no other stop has to give way.
  The time that's accepted already isn't a new one, so it's always in reach.
- The agent never sees a time that's suggested in answer to a move, unless it's booked.
- In a tour that was stored before there were revisions, a suggestion that was booked back then
  still counts as one of its home's 20 requests.
- A revision keeps an open request if the best plan still has its start and length, and withdraws a
  pending move that's outside the new window.
- Changing the length of a requested showing withdraws the request, and if it's too late to give
  notice of another, the home is `unavailable`. Going back to the old length doesn't undo that.
- Accepted showings that are too close for a slower speed keep the tour at a faster one, so its
  itinerary may show drives that are too short. Moving one that hasn't begun can make room.
- A slower speed withdraws a pending move that no longer leaves time for the drive to or from an
  accepted showing, or a better-ranked home's pending move. Unconfirmed stops give way to the moves
  that stay.
- An agent can put a tour off any number of times, since the 366 days run from each revision.
- A home that stays on the list as `declined`, `unanswered`, `asked_too_often` or `removed` stays
  that way. One that's left off and put back is retried, and lasts 30 minutes unless it's given a
  length. If it can't be retried, it's left out as `declined` or `asked_too_often`.
- A decline, the times turned down, and the counts toward 20 requests and 20 moves last as long as
  the tour, whatever happens to its list or its window.
- A revision or a retry gets `tour_over` before any other 409, and before a complaint about the
  window or about which homes are named. Those complaints come before `accepted_stop`, and
  `too_many_homes` comes last. A null in a revision gets 400.
- A showing that has begun can't be called off, moved or removed.
- A showing is private unless both the home and the tour say otherwise.
- New terms don't change requests that were already sent, or accepted showings, so a shared one
  stays shared when its home turns private, and its occupant can still accept two that overlap.
  Planned stops, moves and suggested times follow the new terms.
- Visiting hours that end at 00:00 run to the end of the day.
- A home's address and place never change, and a home is never removed. With no hours, it gets no
  new requests, apart from a time that its occupant suggested.
- A tour lasts at most 24 hours, and ends within 366 days. A showing lasts 5 to 240 minutes. A
  member has at most 1,000 homes and 1,000 tours. Nothing limits the number of members.
- A tour is removed 30 days after it ends, and a request 31 days after its showing's end, even if
  its tour has been put off until later.
