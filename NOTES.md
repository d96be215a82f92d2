# Notes

## Open questions
- **Where do driving times come from?** SPEC.md names no map service, so they're estimated from the
  homes' coordinates and a speed that the agent chooses. The estimate knows nothing of rivers or
  traffic.
- **May an occupant know who the agent is?** We assume so, since they're letting that person in.
  Occupants who compare notes outside the service can then tell that one agent visited both.
- **Who may list a home, or act as an agent?** Any member. Nobody checks that they live there or
  hold a license.

## Rules that must always hold
1. A showing that I accepted never moves unless I approve the new time, and nobody but me can
   accept a showing of my home.
2. I always have time to drive from one stop of my tour to the next.
3. Nobody else is in the home during a private showing.
4. Occupants and rival agents never learn who my buyer is, or where else my tour goes.
5. I'm only asked for a time that's in my visiting hours or that I suggested, and with the notice
   that I need.
6. A home is never left out of my tour to make room for an unconfirmed one that I ranked lower.
7. A time that no tour is going to use doesn't stay held at my home.
