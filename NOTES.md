# Notes

## Open questions
- **Where do driving times come from?** SPEC.md names no map service, so they're estimated from the
  homes' coordinates and a speed that the agent chooses. The estimate knows nothing of rivers or
  traffic.
- **May an occupant know who the agent is?** We assume so, since they're letting that person in.
  Occupants who compare notes outside the service can then tell that one agent visited both.
- **How much may availability give away?** An agent who asks for a home can tell that someone holds
  a time there, though not who. An occupant who suggests a time learns whether the tour took it,
  though not why. Each request allows one suggestion. But an occupant can also act as an agent, note
  which times are free at other homes, answer their own request, and look again. A home whose times
  changed is on the same tour. A rival can likewise see a canceled tour's homes freed together. That
  falls short of rule 4. Letting only approved agents plan tours would narrow it, and so would
  releasing times after a random delay, which goes against rule 7.
- **Who may list a home, or act as an agent?** Any member, and anyone can join. Nobody checks that
  they live there or hold a license.
  - A house that's listed twice counts as two homes, so its private showings can overlap.
  - An agent can hold a home's whole afternoon without needing it, until its occupant declines or
    the request expires, and then again with a new tour.
  - The quotas are for each member, so many accounts can slow the service down or fill its store.
- **Should an agent's tours be checked against each other?** They aren't, in case an office shares
  an account. So one agent can be booked in two places at once.
- **What should happen to shared showings when a home turns private?** Those that were already
  requested or accepted stay shared, so two parties may still come together. The occupant can
  decline them. The service could instead withdraw the open requests, and ask again.
- **Is 20 requests for one stop enough?** SPEC.md sets no limit. Without one, an agent could fill an
  inbox and the store. With it, the occupant of a higher-ranked home who keeps changing their hours
  can use up another home's requests, and so get it left out of that tour.

## Rules that must always hold
1. A showing that I accepted never moves unless I approve the new time, and nobody but me can
   accept a showing of my home.
2. I always have time to drive from one stop of my tour to the next.
3. Nobody else is in the home during a private showing.
4. Occupants and rival agents never learn who my buyer is, or where else my tour goes.
5. I'm only asked for a time that's in my visiting hours or that I suggested, and with the notice
   that I need.
6. A home is never left out of my tour to make room for an unconfirmed one that I ranked lower.
7. A time that no tour is going to use doesn't stay held at my home.

## Other rules
- A drive takes 5 minutes to park, plus the straight-line distance at the tour's `speed_kph`. A tour
  begins at its first home and ends at its last.
- One home outweighs any number of lower-ranked ones, unless they're accepted. Among plans with the
  same homes, the best takes back the fewest requests, then drives least, then ends soonest.
- The service proposes starts on multiples of 5 minutes. People may name any whole minute.
- Notice runs from when a request is sent, and is at least 15 minutes. A suggested time only has to
  be 15 minutes away, and may be outside visiting hours.
- The hardest home has the fewest possible starts, then the least time left to give notice, then the
  best rank.
- The next request goes out when no other is open, or after 30 minutes of silence. A home with an
  hour or less left to give notice is asked at once, along with any harder ones.
- A request expires after a day, or when the showing would start. Its home then leaves the tour for
  good, as it does when its occupant declines.
- A request that has to move is withdrawn, and a new one is sent in its turn. A tour asks for a home
  at most 20 times, apart from moves. The last request only gives way to a higher-ranked home or a
  move, and if it's withdrawn, or its suggestion isn't booked, the home leaves the tour for good.
- A suggestion ends its request, and counts as approval of the suggested time. It's booked unless
  it's outside the tour, or would cost an accepted stop, a pending move or a higher-ranked home. The
  home then stays off the tour until that time fits, when its occupant is asked for it.
- A suggestion that clashes with another viewer's hold, even a planned one, is refused, and leaves
  the request open.
- An agent can ask to move an accepted showing to a time that the home's terms allow, up to 20
  times. Both times are held, and unconfirmed stops give way. The old time stands unless the
  occupant accepts, or suggests a time for which no other stop has to give way.
- A showing that has begun can't be called off, moved or removed.
- A showing is private unless both the home and the tour say otherwise.
- New terms don't change requests that were already sent, or accepted showings, so a shared one stays
  shared. Planned stops, moves and suggested times follow the new terms.
- Visiting hours that end at 00:00 run to the end of the day.
- A home's address and place never change, and a home is never removed. With no hours, it gets no
  new requests, apart from a time that its occupant suggested.
- A tour lasts at most 24 hours, and ends within 366 days. A showing lasts 5 to 240 minutes. A
  member has at most 1,000 homes and 1,000 tours.
- A tour is removed 30 days after it ends, and a request 31 days after its showing's end.
