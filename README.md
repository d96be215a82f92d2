# An Afternoon of House Showings

An HTTP service that arranges a buyer's tour of homes with their occupants. An agent ranks up to ten
homes. The service plans a driving order around each home's notice period, visiting hours and other
viewers, and asks the occupants one by one, hardest home first. As they accept, decline or suggest
other times, it rebuilds the tour around the accepted stops, drops the lowest-ranked homes if it has
to, and releases the times that it no longer needs. The agent can revise the tour's window, its
speed and its homes without losing the approvals that it has.

## Running it

    stet build
    ADMIN_NAME=meg ADMIN_PASSWORD='a long password' tmp/main

It listens on `HOST` and `PORT` (127.0.0.1:8080), and keeps its data in `DATA` (data/). `ADMIN_NAME`
and `ADMIN_PASSWORD` add a manager, who approves agents, so choose a password of your own for real
use. They never make a manager of someone who had already joined under that name, and the service
also starts without them.

To replace a manager, as when their password has leaked, restart with an `ADMIN_NAME` that nobody
has used, and a password for it. Every earlier manager becomes an ordinary member for good, even
with a token from before. Approvals stay, including any that a manager gave themselves, so take back
those that you don't trust. A start that adds nobody changes nobody, as when the name is taken or
only `ADMIN_PASSWORD` is new. So check that the new manager can log in and approve an agent.

With curl, jq and GNU date, this approves an agent, lists a home, plans a tour for the day after
tomorrow, and makes a counteroffer that would overrun the tour. The agent then revises the tour to
end later, so the occupant is asked for that time, and accepts:

```sh
api=127.0.0.1:8080
day=$(date -u -d '2 days' +%F)
token() { curl -s $api/$1 --json '{"name":"'$2'","password":"a long password"}' | jq -r .token; }
meg="Authorization: Bearer $(token login meg)"
olga="Authorization: Bearer $(token join olga)"
ann="Authorization: Bearer $(token join ann)"

curl -s -X PUT $api/agents/ann -H "$meg" | jq

home=$(curl -s $api/homes -H "$olga" --json '{
  "address": "12 Elm Street",
  "place": {"latitude": 51.51, "longitude": -0.13},
  "terms": {"notice_minutes": 120, "time_zone": "Europe/London", "hours": [
    {"days": ["mon", "tue", "wed", "thu", "fri", "sat", "sun"], "from": "14:00", "to": "18:00"}]}
}' | jq -r .id)

tour=$(curl -s $api/tours -H "$ann" --json '{
  "buyer": "Bea Buyer", "start": "'$day'T12:00:00Z", "end": "'$day'T17:00:00Z",
  "homes": [{"home": "'$home'"}]
}' | jq -r .id)

request=$(curl -s $api/inbox -H "$olga" | jq -r '.items[0].id')
curl -s $api/inbox/$request/suggest -H "$olga" --json '{"start":"'$day'T16:45:00Z"}' | jq

curl -s -X PATCH $api/tours/$tour -H "$ann" --json '{"end":"'$day'T17:15:00Z"}' | jq

request=$(curl -s $api/inbox -H "$olga" | jq -r '.items[0].id')
curl -s -X POST $api/inbox/$request/accept -H "$olga" | jq
curl -s $api/tours/$tour -H "$ann" | jq
```

## Routes

`POST /join` and `POST /login` take a `name` and a `password`, and return a bearer `token`, which
`POST /logout` ends. A manager logs in like anyone else. Anyone may join, list a home and answer
their inbox. Only a member whom a manager has approved is an agent, and that goes for managers too.
Others get 403 `not_agent` if they plan or revise a tour, retry a home or ask for a move. Someone
who loses their approval can still read the tours that they have, take homes off them and cancel
them. In data from before there were approvals, nobody is approved yet.

| Route | What it does |
|-|-|
| `PUT /agents/:name`, `DELETE /agents/:name` | Lets a manager approve a member as an agent, or take that back. Returns `name` and `is_agent` |
| `POST /homes` | Lists a home: `address`, `place` and `terms` |
| `GET /homes`, `GET /homes/:id` | Shows an agent every home, and anyone else only their own. `?mine=true` keeps the caller's |
| `PUT /homes/:id/terms` | Sets `notice_minutes`, `time_zone`, `hours` and `is_private` (true) |
| `POST /tours` | Plans a tour: `buyer`, `start`, `end`, `homes`, `speed_kph` (30) and `is_private` (true). `homes` go best first, each with its `home` and `minutes` (30) |
| `GET /tours`, `GET /tours/:id` | Shows the tour's `speed_kph`, its `stops` in driving order, and the homes `left_out` |
| `PATCH /tours/:id` | Revises any of `start`, `end`, `speed_kph` and `homes`, which is the whole new list. A listed home without `minutes` keeps its length |
| `POST /tours/:id/stops/:home/retry` | Gives a home that's left out another chance, and forgets its occupant's suggestion |
| `POST /tours/:id/stops/:home/move` | Asks to move an accepted showing to another `start` |
| `DELETE /tours/:id/stops/:home` | Takes a home off the tour |
| `POST /tours/:id/cancel` | Takes off every home whose showing hasn't begun |
| `GET /inbox`, `GET /inbox/:id` | Shows an occupant's requests, newest first. `?status=requested` keeps the open ones |
| `POST /inbox/:id/accept` | Accepts a request |
| `POST /inbox/:id/decline` | Declines a request, or calls off an accepted showing |
| `POST /inbox/:id/suggest` | Suggests another `start`. The reply's `booked` is null if the tour didn't take it |

Defaults are in parentheses. Times are RFC 3339, in whole minutes, and are returned in UTC. A list
has `items` and `next`, and takes `?from=NEXT` and a `?limit=` from 1 to 200 (50). An error has an
`error` code and a `message`. A write that repeats an `idempotency-key` header gets its first reply.

- A stop is `planned` (held, but not yet asked for), `requested` or `accepted`. Until it's accepted,
  a new plan may give it another time or leave it out.
- A home is left out as `unavailable` (its terms and other viewers leave no time), `no_room` (the
  rest of the tour or the drive there leaves none), `declined`, `unanswered`, `asked_too_often` or
  `removed`. The first two may come back by themselves, and an `unanswered` or `removed` one if it's
  retried.
- A request is `requested`, `accepted`, `declined`, `countered`, `moved`, `expired` or `withdrawn`.
  Wherever it's shown, `agent_is_approved` says whether its agent is approved at that moment. A
  former agent's tours carry on, so it's for the occupant to decide whether to let them in.

The service can't know where an agent is. So a new time is at least as far from now as the longest
drive to that home from any other where the tour has had a showing accepted, even one since called
off or taken off. This works like notice, and the longer of the two counts. A suggestion that's too
soon for it ends its request, and isn't booked. It doesn't touch open requests, accepting them,
accepted showings, or a move that the agent asks for.

A revision or a retry plans the tour again, and returns its itinerary. Either gets 409 `tour_over`
once the tour has ended. The other 409s are:
- `accepted_stop`, if a revision would leave an accepted showing off the list or not wholly in the
  window, change its length, or leave too little time to drive between two accepted showings, even
  ones that are over. If only the speed is at fault, the `message` gives the slowest that fits.
  Otherwise take that home off first, which can't be done once its showing has begun.
- `too_many_homes`, if the tour would have named more than 30 different homes in its life.
- `on_tour`, for retrying a stop, and `closed`, for retrying a home whose occupant declined or that
  has had its 20 requests.

## Limits
These are the sizes that the service allows:
- A tour has 1 to 10 homes at a time, and 30 different ones in its life. A showing lasts 5 to 240
  minutes, and a speed is a whole number from 1 to 120.
- A tour lasts at most 24 hours, and ends within 366 days. Those days run from each revision, so an
  agent can put a tour off any number of times.
- A tour sends each home at most 20 requests, and asks it for at most 20 moves.
- A member has at most 1,000 homes and 1,000 tours. Nothing limits the number of members.
- A tour is removed 30 days after it ends. A request is removed 31 days after its showing's end,
  even if its tour has been put off until later.

These things can go wrong for an agent:
- A drive takes 5 minutes to park, plus the straight-line distance at the tour's `speed_kph`. That's
  an estimate, which knows nothing of rivers or traffic.
- Accepted showings that are too close for a slower speed keep the tour at a faster one, so its
  itinerary may show drives that are too short. Moving one that hasn't begun can make room.
- An agent may have to set off for a stop before it's accepted. There's time for the drive when a
  request is sent, but its occupant can accept it until it starts.
- One agent's tours aren't checked against each other, so an agent can be booked in two places at
  once.
- An occupant's suggestion can start a tour hours earlier than was planned, anywhere in its window,
  and as little as 15 minutes ahead. The agent only finds out by reading the itinerary again.
- The agent never sees a time that's suggested in answer to a move, unless it's booked.
- Changing the length of a requested showing withdraws the request, and if it's too late to give
  notice of another, the home is `unavailable`. Going back to the old length doesn't undo that.
- An occupant can use up the 20 requests of a lower-ranked home on the same tour, by changing their
  own hours again and again. That home is then off the tour for good.
- Another agent can tell that a time is held at a home, and might guess something about a tour from
  times that come free together, since releases aren't delayed. We trust approved agents that far,
  and a former agent for the tours that they still have.
- Occupants see the agent's name, so those who compare notes can tell that one agent visited both.

These can go wrong for an occupant:
- An agent can hold a home's whole afternoon, until its occupant declines or the request expires.
  Nothing checks that they need it.
- A former agent's tours are still planned again, and still send their requests. A move that was
  already asked for can still be accepted. A manager can't cancel those tours.
- A shared request stays shared when its home turns private, so its occupant can still accept two
  that overlap.
- Nobody checks who lives at a home. A house that's listed twice counts as two homes, so its private
  showings can overlap. A listing doesn't say whose it is, so an agent can't tell which is real.
- A home is never removed, and its address and place can't be corrected.

These can go wrong for a manager:
- Nobody checks whose a name is, even one that looks like an email address. So a manager has to know
  who joined under a name before approving it. Two names can look the same, as with a Cyrillic
  letter in one, so a manager should type a name and not paste it.
- Anyone can join and list homes, and neither can be removed, so a stranger can fill the store. New
  tours then get 507, and joining fails.

NOTES.md has the finer rules.

## How we know that it works

**Proved,** for every route and job, starting from an empty store and trusting the store's library:
- Only a caller with the manager's role changes who is an agent, and nobody who has joined is ever
  given it. That `ADMIN_NAME` only gives it to a new member, that the earlier managers then lose it,
  and that a name finds the right member, are only tested.
- A tour is only started, and a move only asked for, by the tour's own agent, who is approved at
  that moment. An occupant can still answer a move with a time of their own.
- Only a tour's own agent, approved at that moment, revises it or retries one of its homes. That
  nobody else can take an unconfirmed home off it with `DELETE` is only tested.
- Only a home's occupant can accept a showing there. A request's time never changes, so another time
  takes another request. Until it's over, an accepted showing only ends if its occupant declines or
  moves it, or its agent withdraws it.
- Any two times that a tour holds at different homes leave time for the estimated drive, at the
  speed that the tour has now.
- Two tours never hold overlapping times at a home if either showing is private, and no tour has two
  accepted showings at one home. Every showing of a private tour is private, and so is every one
  whose time is first held while its home is private.
- Only its occupant can change a home, and then only its terms. A tour keeps its agent, buyer and
  privacy.
- A tour's buyer is saved for one member, and can only be read by them. That this member is the
  tour's agent, and that the name is copied nowhere that others can see, are only tested.

Driving time and overlaps are checked whenever a time is held, and a tour's drives again after each
revision. The proof is that nothing gets past those checks. That the planner never fails them, and
that the estimate is worked out rightly, are only tested.

These proofs are about what's stored. That a home's place and terms, and a tour's speed and privacy,
are stored as they were sent is only tested. So is that an inbox or an itinerary shows the stored
times and statuses.

**Proved of the functions behind the routes.** That each route passes them the real caller and what
was sent, and sends what they return, is only tested.
- Planning a tour again, revising it or retrying a home never accepts a showing, and never changes
  or ends an accepted one. That a revision does what was asked, and is only refused when it should
  be and with the right advice, is only tested.
- An itinerary shows its tour's speed, and each `drive_minutes` is the estimate from the home before
  at that speed.
- Accepting books the time that was asked for, and a suggestion books the suggested time or nothing.
  No answer changes an accepted showing at another home, or of another tour. These functions never
  refuse to accept or decline an open request for its occupant. The proof doesn't rule out a panic,
  or the store's refusing the change, as when it's full.
- Someone who isn't an agent can only list and look up their own homes. An agent can look up any.
- Looking up a home, a request or a tour that you may not see gets the same refusal as one that
  doesn't exist. So does a request that hasn't been sent yet. That an attempt to change them gives
  nothing away either is only tested.
- A request's `agent_is_approved` is true just when its agent is approved. The rest of what an
  occupant is shown of it depends on that request alone.
- An inbox doesn't depend on any tour's buyer, window, speed or list of homes, and an itinerary
  doesn't depend on any other tour's.

Those last proofs don't keep a tour's route secret by themselves. That an inbox or an itinerary
shows none of the times that others hold is only tested, and so is what the planning gives away. It
does give something away to agents: see Limits, above. Nothing checks how long a reply takes.

**Checked on every change,** which is refused if it breaks them:
- A request is sent with the notice and the privacy that are asked for at that moment, for a time in
  the tour's window that's in visiting hours or was suggested. A suggested time only needs 15
  minutes' notice.
- A new time that's asked for, or that a suggestion books, leaves time to drive there from each
  other home where the tour has had a showing accepted, unless it's a move that the agent asked for.
  A tour never forgets those homes.
- A request doesn't overlap a time that was turned down at that home on that tour, unless it's for a
  move or was suggested.
- A tour asks for a home at most 20 times, apart from moves and suggestions that are booked at once.
- A tour holds one time for each stop that's on it, and at most one more while it asks to move it.
  Those are in its window, and have the stop's length. It holds none at any other home.
- A home whose showing is declined stays declined for as long as the tour lasts, on its list or off
  it, so it's never asked again. The tour's count of moves there never goes down.
- A showing that has begun or ended stays as it is.
- A member has at most 1,000 homes and 1,000 tours.

**Tested:**
- The planner's answer is the best one, against trying every plan for five homes.
- Occupants and rivals get the same replies whoever the buyer is, and whichever of the times held at
  other homes belong to the tour, as those are moved, countered, declined, called off, removed or
  left to expire. An occupant who isn't an agent and has no tour can't tell why a request was
  withdrawn or a suggestion wasn't taken. Members can't reach each other's tours or inboxes, and nor
  can a manager.
- No route tells someone who isn't an agent and has no tour that another member has a home, or which
  times are held there. A repeated `idempotency-key` can still get them a reply that they were sent
  in the past day, about a tour that has since been removed.
- Approvals apply at once and survive a restart, and data from before there were any still opens.
- After any starts, and a crash during one, the last manager who was added is the only one.
- A tour from before revisions can be revised, and one that's put off for months still counts its
  old requests. A tour from before speeds could change shows its speed, and can have it changed.
- A request that a new speed leaves in place keeps its `id` and `answer_by`, and doesn't count
  again. A slower speed withdraws just the pending moves that no longer leave time.
- Notice, the drive to a new time, visiting hours, ranks, privacy and the verdict on each answer,
  move, revision and retry, through random afternoons with rivals, before and during the tours.
  Tours change their lengths, windows and speeds, homes change their terms, and agents lose and
  regain their approval.
- The order of requests, their expiry, races, crashes, a month's outage, and a real server with
  1,000 of the largest tours, or with 14,000 that wait for one home.
