# An Afternoon of House Showings

An HTTP service that arranges a buyer's tour of homes with their occupants. An agent ranks up to ten
homes. The service plans a driving order around each home's notice period, visiting hours and other
viewers, and asks the occupants one by one, hardest home first. As they accept, decline or suggest
other times, it rebuilds the tour around the accepted stops, drops the lowest-ranked homes if it has
to, and releases the times that it no longer needs.

## Running it

    stet build
    tmp/main

It listens on `HOST` and `PORT` (127.0.0.1:8080), and keeps its data in `DATA` (data/). With curl,
jq and GNU date, this lists a home, plans a tour for the day after tomorrow, and makes a
counteroffer:

```sh
api=127.0.0.1:8080
day=$(date -u -d '2 days' +%F)
join() { curl -s $api/join --json '{"name":"'$1'","password":"a long password"}' | jq -r .token; }
olga="Authorization: Bearer $(join olga)"
ann="Authorization: Bearer $(join ann)"

home=$(curl -s $api/homes -H "$olga" --json '{
  "address": "12 Elm Street",
  "place": {"latitude": 51.51, "longitude": -0.13},
  "terms": {"notice_minutes": 120, "time_zone": "Europe/London", "hours": [
    {"days": ["mon", "tue", "wed", "thu", "fri", "sat", "sun"], "from": "14:00", "to": "18:00"}]}
}' | jq -r .id)

tour=$(curl -s $api/tours -H "$ann" --json '{
  "buyer": "Bea Buyer", "start": "'$day'T12:00:00Z", "end": "'$day'T17:00:00Z",
  "homes": [{"home": "'$home'"}]
}' | jq -r .id)

request=$(curl -s $api/inbox -H "$olga" | jq -r '.items[0].id')
curl -s $api/inbox/$request/suggest -H "$olga" --json '{"start":"'$day'T15:30:00Z"}' | jq
curl -s $api/tours/$tour -H "$ann" | jq
```

## Routes

`POST /join` and `POST /login` take a `name` and a `password`, and return a bearer `token`, which
`POST /logout` ends. Any member can be an occupant, an agent or both.

| Route | What it does |
|-|-|
| `POST /homes` | Lists a home: `address`, `place` and `terms` |
| `GET /homes`, `GET /homes/:id` | Shows homes to any member. `?mine=true` keeps the caller's |
| `PUT /homes/:id/terms` | Sets `notice_minutes`, `time_zone`, `hours` and `is_private` (true) |
| `POST /tours` | Plans a tour: `buyer`, `start`, `end`, `homes`, `speed_kph` (30) and `is_private` (true). `homes` go best first, each with its `home` and `minutes` (30) |
| `GET /tours`, `GET /tours/:id` | Shows the agent's `stops` in driving order, and the homes `left_out` |
| `POST /tours/:id/stops/:home/move` | Asks to move an accepted showing to another `start` |
| `DELETE /tours/:id/stops/:home` | Takes a home off the tour |
| `POST /tours/:id/cancel` | Takes off every home whose showing hasn't begun |
| `GET /inbox`, `GET /inbox/:id` | Shows an occupant's requests, newest first. `?status=requested` keeps the open ones |
| `POST /inbox/:id/accept` | Accepts a request |
| `POST /inbox/:id/decline` | Declines a request, or calls off an accepted showing |
| `POST /inbox/:id/suggest` | Offers another `start`. The reply's `booked` is null if the tour didn't take it |

Defaults are in parentheses. Times are RFC 3339, in whole minutes, and are returned in UTC. A list
has `items` and `next`, and takes `?limit=` and `?from=NEXT`. An error has an `error` code and a
`message`. A write that repeats an `idempotency-key` header gets its first reply.

- A stop is `planned` (held, but not yet asked for), `requested` or `accepted`.
- A home is left out as `unavailable` (its terms and other viewers leave no time), `no_room` (the
  rest of the tour leaves none), `declined`, `unanswered` or `removed`. The first two may come back.
- A request is `requested`, `accepted`, `declined`, `countered`, `moved`, `expired` or `withdrawn`.

NOTES.md has the finer rules, and the open questions.

## How we know that it works

**Proved,** for every route and job, trusting the store's library:
- Two tours never hold overlapping times at a home if either showing is marked private, and no tour
  has two accepted showings at one home.
- Any two times that a tour holds at different homes leave the estimated drive between them.
- A buyer's name can only be read for the signed-in member that it was saved under.

The first two hold because each new hold is checked against the others before it's saved. That the
planner never runs into that check, that a showing gets the right home, speed and privacy, and that
the estimate is worked out rightly, are only tested.

**Checked on every change,** which is refused if it breaks them:
- A showing's time never changes. Only its occupant can accept one, and only they or its agent can
  end an accepted one before it's over.
- Only its occupant can change a home.

**Tested:**
- The planner's answer is the best one, against trying every plan for five homes.
- Occupants and rivals get the same replies whoever the buyer is, and whichever of the times held at
  other homes belong to the tour. Members can't reach each other's tours or inboxes.
- Notice, visiting hours, ranks and the release of holds, through random afternoons with rivals.
- The order of requests, their expiry, races, crashes, and a real server with 1,000 of the largest
  tours.
