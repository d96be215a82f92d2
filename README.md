# An Afternoon of House Showings

This is an HTTP service that arranges a buyer's tour of homes with the people who live in them.

An agent ranks up to ten homes. The service plans a driving order around each home's notice period,
visiting hours and other viewers, and asks the occupants one by one, hardest home first. As they
accept, decline or suggest other times, it rebuilds the tour around the accepted stops, drops the
lowest-ranked homes if it has to, and releases the times that it no longer needs. The agent can
revise the tour's window, its speed and its homes without losing the approvals that it has.

## Running it

    stet build
    ADMIN_NAME=meg ADMIN_PASSWORD='a long password' tmp/main

It listens on `HOST` and `PORT` (127.0.0.1:8080), and keeps its data in `DATA` (data/). `ADMIN_NAME`
and `ADMIN_PASSWORD` add a manager, who approves agents, so choose a password of your own for real
use.

## A first tour

Start the service as above, with no data yet, and run this script in another terminal. It needs
curl, jq and GNU date. Meg approves Ann as an agent, three occupants list their homes, and Ann plans
a tour of them for the day after tomorrow.

```sh
api=127.0.0.1:8080
day=$(date -u -d '2 days' +%F)
token() { curl -s $api/$1 --json '{"name":"'$2'","password":"a long password"}' | jq -r .token; }
meg=$(token login meg) ann=$(token join ann)
olga=$(token join olga) pia=$(token join pia) quinn=$(token join quinn)

# Takes a token, a method, a path and perhaps a body.
call() { curl -s -H "Authorization: Bearer $1" -X $2 $api/$3 --json "${4-}"; }

# Takes an occupant's token, an address, a latitude and the visiting hours.
list_home() {
  call $1 POST homes '{"address": "'$2'", "place": {"latitude": '$3', "longitude": 0},
    "terms": {"notice_minutes": 120, "time_zone": "UTC", "hours": [{"from": "'$4'", "to": "'$5'",
      "days": ["mon", "tue", "wed", "thu", "fri", "sat", "sun"]}]}}' | jq -r .id
}

# Takes an occupant's token, an answer to their open request and perhaps a body.
answer() {
  id=$(call $1 GET 'inbox?status=requested' | jq -r '.items[0].id')
  call $1 POST inbox/$id/$2 "${3-}" > /dev/null
}

show() {
  call $ann GET tours/$tour | jq -r '[(.stops[] | "\(.address) \(.start[11:16]) \(.status)"),
    (.left_out[] | "\(.address) \(.reason)")] | join(", ")'
}

call $meg PUT agents/ann > /dev/null
oak=$(list_home $olga Oak 51.50 13:00 17:00)
elm=$(list_home $pia Elm 51.58 14:00 14:30)
ash=$(list_home $quinn Ash 51.42 13:00 17:00)

tour=$(call $ann POST tours '{
  "buyer": "Bea Buyer", "start": "'$day'T13:00:00Z", "end": "'$day'T17:00:00Z",
  "homes": [{"home": "'$oak'"}, {"home": "'$elm'"}, {"home": "'$ash'"}]}' | jq -r .id)
show

answer $pia accept; show
answer $olga suggest '{"start": "'$day'T13:00:00Z"}'; show
answer $quinn suggest '{"start": "'$day'T16:45:00Z"}'; show
call $ann PATCH tours/$tour '{"end": "'$day'T17:15:00Z"}' > /dev/null; show
answer $quinn accept; show
```

It prints Ann's itinerary after each step:

```text
Elm 14:00 requested, Oak 14:55 planned, Ash 15:50 planned
Elm 14:00 accepted, Oak 14:55 requested, Ash 15:50 planned
Oak 13:00 accepted, Elm 14:00 accepted, Ash 15:15 requested
Oak 13:00 accepted, Elm 14:00 accepted, Ash unavailable
Oak 13:00 accepted, Elm 14:00 accepted, Ash 16:45 requested
Oak 13:00 accepted, Elm 14:00 accepted, Ash 16:45 accepted
```

1. Elm has only one possible time, so Pia is asked first. The other two times are held.
2. Pia accepts, and Olga is asked next.
3. Olga suggests 13:00 instead. That's booked at once, and Ash moves up.
4. Quinn suggests 16:45, which would overrun the tour, so Ash is left out.
5. Ann ends the tour later, so Quinn is asked for that time.
6. Quinn accepts, and the tour is confirmed.

## Managers

`ADMIN_NAME` never makes a manager of someone who had already joined under that name, and the
service also starts without it.

To replace a manager, as when their password has leaked, restart with an `ADMIN_NAME` that nobody
has used, and a password for it. Every earlier manager becomes an ordinary member for good, even
with a token from before. Approvals stay, including any that a manager gave themselves, so take back
those that you don't trust. A start that adds nobody changes nobody, as when the name is taken or
only `ADMIN_PASSWORD` is new. So check that the new manager can log in and approve an agent.

## Routes

`POST /join` and `POST /login` take a `name` and a `password`, and return a bearer `token`, which
`POST /logout` ends. A manager logs in like anyone else. Anyone may join, list a home and answer
their inbox. Only a member whom a manager has approved is an agent, and that goes for managers too.
Others get 403 `not_agent` if they plan or revise a tour, retry a home or ask for a move. Someone
who loses their approval can still read the tours that they have, take homes off them and cancel
them. In data from before there were approvals, nobody is approved yet.

| Route | What it does |
|-|-|
| `PUT /agents/:name`, `DELETE /agents/:name` | Lets a manager approve a member as an agent, or take that back. Returns `name` and `is_agent` |
| `POST /homes` | Lists a home: `address`, `place` and `terms` |
| `GET /homes`, `GET /homes/:id` | Shows an agent every home, and anyone else only their own. `?mine=true` keeps the caller's |
| `PUT /homes/:id/terms` | Sets `notice_minutes`, `time_zone`, `hours` and `is_private` (true) |
| `POST /tours` | Plans a tour: `buyer`, `start`, `end`, `homes`, `speed_kph` (30) and `is_private` (true). `homes` go best first, each with its `home` and `minutes` (30) |
| `GET /tours`, `GET /tours/:id` | Shows the tour's `speed_kph`, its `stops` in driving order, and the homes `left_out` |
| `PATCH /tours/:id` | Revises any of `start`, `end`, `speed_kph` and `homes`, which is the whole new list. A listed home without `minutes` keeps its length |
| `POST /tours/:id/stops/:home/retry` | Gives a home that's left out another chance, and forgets its occupant's suggestion |
| `POST /tours/:id/stops/:home/move` | Asks to move an accepted showing to another `start` |
| `DELETE /tours/:id/stops/:home` | Takes a home off the tour |
| `POST /tours/:id/cancel` | Takes off every home whose showing hasn't begun |
| `GET /inbox`, `GET /inbox/:id` | Shows an occupant's requests, newest first. `?status=requested` keeps the open ones |
| `POST /inbox/:id/accept` | Accepts a request |
| `POST /inbox/:id/decline` | Declines a request, or calls off an accepted showing |
| `POST /inbox/:id/suggest` | Suggests another `start`. The reply's `booked` is null if the tour didn't take it |

Defaults are in parentheses. Times are RFC 3339, in whole minutes, and are returned in UTC. A list
has `items` and `next`, and takes `?from=NEXT` and a `?limit=` from 1 to 200 (50). An error has an
`error` code and a `message`. A write that repeats an `idempotency-key` header gets its first reply.

- A stop is `planned` (held, but not yet asked for), `requested` or `accepted`. Until it's accepted,
  a new plan may give it another time or leave it out.
- A home is left out as `unavailable` (its terms and other viewers leave no time), `no_room` (the
  rest of the tour or the drive there leaves none), `declined`, `unanswered`, `asked_too_often` or
  `removed`. The first two may come back by themselves, and an `unanswered` or `removed` one if it's
  retried.
- A request is `requested`, `accepted`, `declined`, `countered`, `moved`, `expired` or `withdrawn`.
  Wherever it's shown, `agent_is_approved` says whether its agent is approved at that moment. A
  former agent's tours carry on, so it's for the occupant to decide whether to let them in.

The service can't know where an agent is. So a new time is at least as far from now as the longest
drive to that home from any other where the tour has had a showing accepted, even one since called
off or taken off. This works like notice, and the longer of the two counts. A suggestion that's too
soon for it ends its request, and isn't booked. It doesn't touch open requests, accepting them,
accepted showings, or a move that the agent asks for.

A revision or a retry plans the tour again, and returns its itinerary. Either gets 409 `tour_over`
once the tour has ended. The other 409s are:
- `accepted_stop`, if a revision would leave an accepted showing off the list or not wholly in the
  window, change its length, or leave too little time to drive between two accepted showings, even
  ones that are over. If only the speed is at fault, the `message` gives the slowest that fits.
  Otherwise take that home off first, which can't be done once its showing has begun.
- `too_many_homes`, if the tour would have named more than 30 different homes in its life.
- `on_tour`, for retrying a stop, and `closed`, for retrying a home whose occupant declined or that
  has had its 20 requests.

## Limits
These are the sizes that the service allows:
- A tour has 1 to 10 homes at a time, and 30 different ones in its life. A showing lasts 5 to 240
  minutes, and a speed is a whole number from 1 to 120.
- A tour lasts at most 24 hours, and ends within 366 days. Those days run from each revision, so an
  agent can put a tour off any number of times.
- A tour sends each home at most 20 requests, and asks it for at most 20 moves.
- A member has at most 1,000 homes and 1,000 tours. Nothing limits the number of members.
- A tour is removed 30 days after it ends. A request is removed 31 days after its showing's end,
  even if its tour has been put off until later.

These things can go wrong for an agent:
- A drive takes 5 minutes to park, plus the straight-line distance at the tour's `speed_kph`. That's
  an estimate, which knows nothing of rivers or traffic.
- Accepted showings that are too close for a slower speed keep the tour at a faster one, so its
  itinerary may show drives that are too short. Moving one that hasn't begun can make room.
- An agent may have to set off for a stop before it's accepted. There's time for the drive when a
  request is sent, but its occupant can accept it until it starts.
- One agent's tours aren't checked against each other, so an agent can be booked in two places at
  once.
- An occupant's suggestion can start a tour hours earlier than was planned, anywhere in its window,
  and as little as 15 minutes ahead. The agent only finds out by reading the itinerary again.
- The agent never sees a time that's suggested in answer to a move, unless it's booked.
- Changing the length of a requested showing withdraws the request, and if it's too late to give
  notice of another, the home is `unavailable`. Going back to the old length doesn't undo that.
- An occupant can use up the 20 requests of a lower-ranked home on the same tour, by changing their
  own hours again and again. That home is then off the tour for good.
- Another agent can tell that a time is held at a home, and might guess something about a tour from
  times that come free together, since releases aren't delayed. We trust approved agents that far,
  and a former agent for the tours that they still have.
- Occupants see the agent's name, so those who compare notes can tell that one agent visited both.

These can go wrong for an occupant:
- An agent can hold a home's whole afternoon, until its occupant declines or the request expires.
  Nothing checks that they need it.
- A former agent's tours are still planned again, and still send their requests. A move that was
  already asked for can still be accepted. A manager can't cancel those tours.
- A shared request stays shared when its home turns private, so its occupant can still accept two
  that overlap.
- Nobody checks who lives at a home. A house that's listed twice counts as two homes, so its private
  showings can overlap. A listing doesn't say whose it is, so an agent can't tell which is real.
- A home is never removed, and its address and place can't be corrected.

These can go wrong for a manager:
- Nobody checks whose a name is, even one that looks like an email address. So a manager has to know
  who joined under a name before approving it. Two names can look the same, as with a Cyrillic
  letter in one, so a manager should type a name and not paste it.
- Anyone can join and list homes, and neither can be removed, so a stranger can fill the store. New
  tours then get 507, and joining fails.

NOTES.md has the finer rules.

## How we know that it works

Each promise below gives the number of its rule in NOTES.md, if it has one, and says how sure we are
of each part:
- **Proved** means that it holds for every route and job, starting from an empty store and trusting
  the store's library. `stet prove --thorough` runs the proofs.
- **Proved of the function** means that it holds for the function behind the route. That the route
  passes it the real caller and what was sent, and sends what it returns, is only tested.
- **Checked** means that every change is checked as it's made, and is refused if it breaks the rule.
  That no honest request is refused in this way is only tested.
- **Only tested** means that `stet test --thorough --scripts` tries it. The tests include random
  afternoons with rival agents, which a separate model judges after every step.

The proofs and checks are about what's stored. That places, terms, speeds and privacy are stored as
they were sent, and that an inbox or an itinerary shows the stored times and statuses, is only
tested. No proof rules out a panic or a full store.

### An accepted showing never moves without its occupant's approval (rule 1)
- **Proved:** Only a home's occupant can accept a showing there, and a request's time never changes.
  Until it's over, an accepted showing only ends if its occupant declines or moves it, or its agent
  withdraws it.
- **Proved of the function:** Planning again, revising or retrying never accepts a showing, or
  changes or ends an accepted one. Accepting books the time that was asked for, and a suggestion
  books the suggested time or nothing. No answer changes an accepted showing of another home or
  tour. Accepting or declining an open request is never refused to its occupant.
- **Checked:** A showing that has begun or ended stays as it is.

### There's time to drive between the stops (rule 2)
- **Checked:** Any two times that a tour holds at different homes leave time for the estimated
  drive, at the tour's present speed. It's proved that no route or job gets past this check.
- **Proved of the function:** An itinerary shows its tour's speed, and each `drive_minutes` is the
  estimate from the home before at that speed.
- **Only tested:** The estimate is worked out rightly.

### The agent can get to a new time (rule 12)
- **Checked:** A new time that's asked for, or that a suggestion books, leaves time to drive there
  from each other home where the tour has had a showing accepted, unless it's a move that the agent
  asked for. A tour never forgets those homes.

### Private showings never overlap (rule 3)
- **Proved:** Every showing of a private tour is private, and so is every one whose time is first
  held while its home is private.
- **Checked:** Two tours never hold overlapping times at a home if either showing is private, and no
  tour has two accepted showings at one home. It's proved that no route or job gets past this check.
  A request is also checked to have the privacy that's asked for when it's sent.

### The buyer and the rest of the tour stay secret (rule 4)
- **Proved:** A tour's buyer is saved for one member, and can only be read by them.
- **Proved of the function:** An inbox doesn't depend on any tour's buyer, window, speed or list of
  homes, and an itinerary doesn't depend on any other tour's. Looking up a tour or a request that
  you may not see, or a request that hasn't been sent, gets the same refusal as a missing one.
- **Only tested:** That one member is the tour's agent, and the name is copied nowhere that others
  can see. Nobody can reach another's tour or inbox, or learn anything by trying to change them.
  Occupants and rivals get the same replies whichever of the times held at other homes belong to the
  tour. An occupant who isn't an agent and has no tour can't tell why a request was withdrawn or a
  suggestion wasn't taken.
- Agents can still guess something, as Limits says, and nothing checks how long a reply takes.

### Occupants are asked on their own terms, and not too often (rules 5 and 11)
- **Checked:** A request gives the notice that's due, and is for a time that's in visiting hours or
  was suggested. It doesn't overlap a time that was turned down at that home on that tour, unless
  it's for a move or was suggested. A tour sends a home at most 20 requests. A home that declines
  stays declined for as long as the tour lasts, and the count of its moves never goes down.
- **Only tested:** Visiting hours are read rightly in their time zone, requests go out in the right
  order and expire on time, and a home is asked for at most 20 moves.

### Better homes come first (rule 6)
- **Only tested:** The plan is the best one. The tests compare it with every plan for five homes.

### No time stays held that won't be used (rule 7)
- **Checked:** A tour holds one time for each stop that's on it, and at most one more while it asks
  to move it. Those are in its window, and have the stop's length. It holds none at any other home.
- **Only tested:** A time that's released goes to a tour that was waiting for it.

### Only a manager decides who is an agent (rule 8)
- **Proved:** Only a caller with the manager's role changes who is an agent, and nobody who has
  joined is ever given that role.
- **Only tested:** `ADMIN_NAME` only gives the role to a new member, and the earlier managers then
  lose it, even if the start crashes. A name finds the right member.

### Only an approved agent arranges a tour (rule 9)
- **Proved:** Only a tour's own agent, approved at that moment, starts it, revises it, retries one
  of its homes or asks for a move. A tour keeps its agent, buyer and privacy.
- **Only tested:** Nobody else can take an unconfirmed home off it. A revision does what was asked,
  and is only refused when it should be, with the right advice.

### A home is its occupant's, and only agents see other people's (rule 10)
- **Proved:** Only its occupant can change a home, and then only its terms.
- **Proved of the function:** Someone who isn't an agent can only list and look up their own homes,
  and gets the same refusal for another's as for a missing one. An agent can look up any.
- **Only tested:** No route tells someone who isn't an agent and has no tour that another member has
  a home, or which times are held there. A repeated `idempotency-key` can still get them a reply
  that they were sent in the past day, about a tour that has since been removed.

### A request says whether its agent is approved (rule 13)
- **Proved of the function:** `agent_is_approved` is true just when the agent is approved. The rest
  of what an occupant is shown of a request depends on that request alone.

### The data is kept, and stays within its limits
- **Checked:** A member has at most 1,000 homes and 1,000 tours.
- **Only tested:** The data survives races, crashes and a month's outage, and data from four earlier
  builds still opens. A real server copes with 1,000 of the largest tours, and with 14,000 that wait
  for one home.
