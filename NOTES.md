# Notes

## Open questions
None.

## Rules that must always hold
1. A showing that I accepted never moves unless I approve the new time, and nobody but me can accept
   a showing of my home. Revising or retrying never accepts one, or moves, resizes or ends one.
2. I always have time to drive from one stop of my tour to the next, and the drives in my itinerary
   are worked out at the speed that it shows.
3. Nobody else is in the home during a private showing.
4. Occupants and rival agents never learn who my buyer is, or where else my tour goes, beyond what
   README.md's Limits say that an agent can guess.
5. I'm only asked for a time that's in my visiting hours or that I suggested, and with the notice
   that I need. For a time that I suggested, that's 15 minutes.
6. A home is never left out of my tour to make room for an unconfirmed one that I ranked lower.
7. A time that no tour is going to use doesn't stay held at my home.
8. Only a manager decides who is an agent, and one who has been replaced never does again.
9. Only someone who is an approved agent at that moment can start a tour. Only the tour's own agent,
   approved at that moment, can revise it, retry a home or ask for a move. Its agent, buyer and
   privacy never change.
10. If I'm not an agent and have no tour, I'm never shown a home that isn't mine, and can't ask what
    is free there.
11. Once I decline a tour's showing, that tour never asks for my home again. Declining a move only
    turns down that time.
12. Unless I name the time myself, my tour never asks for or books a new time that I couldn't reach,
    leaving now, from each home where it has had a showing accepted.
13. I'm never shown that an agent is approved when they aren't, except in the repeat of an
    `idempotency-key`'s first reply. Beyond that, what I'm shown of a request depends on that
    request alone.

## Other rules

### Managers and refusals
- With no members yet, the service won't start if `ADMIN_NAME` is set and the manager can't be
  added. Later on, it logs a warning and starts.
- Data from before managers were replaced may have several. They all stay until a start adds
  another.
- On `/agents/:name`, a member who isn't a manager gets 403 `forbidden`, and a caller who isn't
  signed in gets 401.
- `not_agent` comes before any complaint about the homes or the times, and before the repeat of an
  `idempotency-key`'s first reply.
- Setting the terms of someone else's home gets 403 for an agent, and 404 for anyone else.

### Homes
- A showing is private unless both the home and the tour say otherwise.
- New terms don't change requests that were already sent, or accepted showings. Planned stops, moves
  and suggested times follow the new terms.
- Visiting hours that end at 00:00 run to the end of the day. A home with no hours gets no new
  requests, apart from a time that its occupant suggested.

### Planning
- A tour begins at its first home and ends at its last.
- One home outweighs any number of lower-ranked ones, unless they're accepted. Among plans with the
  same homes, the best takes back the fewest requests, then drives least, then ends soonest.
- The service proposes starts on multiples of 5 minutes. People may name any whole minute.
- The service never proposes a time that overlaps one that the occupant has turned down on that
  tour, by suggesting another or by declining a move. They can still suggest such a time, and be
  asked for it once it fits, and the agent can still ask to move to it. A home with no other time is
  `unavailable`. This goes by the home, even if its occupant has another on the tour.
- The drive of rule 12 goes by the tour's present speed. A home counts for as long as the tour
  lasts, on its list or off it, unless its showing had already ended in data from before that rule.
  Accepting one home can so put another's planned time out of reach, even a better-ranked one's.

### Requests
- Notice runs from when a request is sent, and is at least 15 minutes.
- The hardest home has the fewest possible starts, then the least time left to ask, then the best
  rank. That time goes by its notice or the drive of rule 12, whichever is longer.
- The next request goes out when no other is open, or after 30 minutes of silence. A home with an
  hour or less left to ask is asked at once, along with any harder ones.
- A request that has to move is withdrawn, and a new one is sent in its turn.
- A request expires after a day, or when the showing would start. Its home then leaves the tour
  until it's retried.
- Moves and suggestions that are booked at once don't count toward a home's 20 requests, except for
  a suggestion that was booked in data from before there were revisions. The last request only gives
  way to a higher-ranked home, a move or a revision. If it's withdrawn, or its suggestion isn't
  booked, the home leaves the tour for good.

### Suggestions
- A suggestion has to be 15 minutes away, and may be outside visiting hours. One that clashes with
  another viewer's hold, even a planned one, is refused, and leaves the request open. Any other ends
  its request, and counts as approval of the suggested time.
- It's booked unless it's outside the tour or out of reach, or would cost an accepted stop, a
  pending move or a higher-ranked home, as it may by putting that home out of reach. The home then
  stays off the tour until a later plan has room for that time, when its occupant is asked for it,
  or until the suggestion is forgotten.
- In answer to a move, it's booked if it's in the tour and in reach, and no other stop has to give
  way. The time that's accepted already isn't a new one, so it's always in reach.
- A stop remembers the latest suggestion in answer to a move, and the latest in answer to any other
  request. Retrying the home or lengthening its showing forgets them, and shortening it doesn't.

### Moves
- An agent can ask to move an accepted showing to a time that the home's terms allow. A time that
  its occupant suggested needs only 15 minutes' notice, but has to be in visiting hours.
- Both times are held, and unconfirmed stops give way. The old time stands unless the occupant
  accepts, or suggests a time that's booked. The request expires when either time comes, if that's
  in less than a day.
- A showing that has begun can't be called off, moved or removed.

### Revisions and retries
- A revision keeps an open request if the best plan still has its start and length, and withdraws a
  pending move that's outside the new window.
- A slower speed withdraws a pending move that no longer leaves time for the drive to or from an
  accepted showing, or a better-ranked home's pending move. Unconfirmed stops give way to the moves
  that stay.
- A home that stays on the list as `declined`, `unanswered`, `asked_too_often` or `removed` stays
  that way. One that's left off and put back is retried, and lasts 30 minutes unless it's given a
  length. If it can't be retried, it's left out as `declined` or `asked_too_often`.
- A decline, the times turned down, and the counts of requests and moves last as long as the tour,
  whatever happens to its list or its window.
- A revision or a retry gets `tour_over` before any other 409, and before a complaint about the
  window or about which homes are named. Those complaints come before `accepted_stop`, and
  `too_many_homes` comes last. A null in a revision gets 400.
