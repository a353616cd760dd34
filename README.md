# Breakaway by Post

An HTTP service for a cycling stage race that's played by orders. The workshop lays out up to a week
of stages, and its customers each enter a team and say when to attack, chase or shelter a leader.
Each evening the service rides the stage, and publishes times, gaps and a commentary:

    2: Fay (Blue) attacks.
    20: Fay (Blue) leads the bunch by 1:26.
    25: The chase is taken up by Red.
    38: Fay (Blue) is caught by the bunch.

## Running it

    stet build
    ORGANIZER_NAME=workshop ORGANIZER_PASSWORD='spokes and sprockets' tmp/main

It listens on 127.0.0.1:8080 (`HOST`, `PORT`) and keeps its data in data/ (`DATA`). This runs a race
that starts in a minute:

```sh
api=127.0.0.1:8080
field() { python3 -c "import json, sys; print(json.load(sys.stdin)['$1'])"; }

boss=$(curl -s $api/login --json '{"name": "workshop", "password": "spokes and sprockets"}' | field token)
race=$api/races/$(curl -s $api/races -H "Authorization: Bearer $boss" --json '{
  "name": "Spring Tour", "starts_at": "'$(date -u -d '1 minute' +%FT%TZ)'",
  "stages": [{"name": "Beacon Hill", "sections": [{"km": 60, "gradient": 0}, {"km": 8, "gradient": 7}]}]
}' | field id)

ann=$(curl -s $api/join --json '{"name": "ann", "password": "a long password"}' | field token)
curl $race/teams -H "Authorization: Bearer $ann" --json '{"name": "Red", "riders": [
  {"name": "Ada", "style": "climber"}, {"name": "Bea", "style": "rouleur"}]}'
curl -X PUT $race/stages/1/orders -H "Authorization: Bearer $ann" --json '{"orders": [
  {"rider": 12, "km": 0, "action": "shelter", "leader": 11},
  {"rider": 11, "km": 62, "action": "attack"}]}'

sleep 61
curl $race/stages/1/commentary
curl $race/standings
```

| Route | Who | What |
|-|-|-|
| `POST /join`, `/login` | anyone | Returns a bearer token |
| `POST /logout`, `DELETE /me` | member | Ends the session, or the account |
| `POST /races` | organizer | 1 to 7 stages of up to 300 km, with gradients from -20 to 20% |
| `DELETE /races/:race`, `…/teams/:number` | organizer | Cancels a race or removes a team, before the start |
| `GET /races`, `/races/:race`, `…/teams` | anyone | The races (`?limit=`, and `?from=` a page's `next`), a course, a start list |
| `POST /races/:race/teams` | member | Enters one team of up to 6 riders, before the start. A race takes 50 |
| `GET`, `DELETE /races/:race/my-team` | manager | Shows the team, or withdraws it before the start |
| `PUT`, `GET /races/:race/stages/:n/orders` | manager | Replaces or shows the team's orders, up to 120. They close as the stage starts |
| `GET /races/:race/stages/:n/result` | anyone | Places, times, gaps, bonuses, energy left and tiredness |
| `GET /races/:race/stages/:n/gaps` | anyone | Every group and its gap, each 10 km and at the finish |
| `GET /races/:race/stages/:n/commentary` | anyone | The story of the stage |
| `GET /races/:race/standings` | anyone | Overall times and gaps |

Times are in seconds, and energy is in kilojoules.

## How to race
A `climber` is best uphill, a `rouleur` is best on the flat, and a `sprinter` is fastest in a flat
finish but the first to be dropped on a hill. An `all_rounder` is second best at each.

Every rider has a tank of 1,000. Easy riding is free, and anything harder drains it, most of all
uphill. It doesn't refill during a stage, and a night gives back only half of what's missing.

An order names a rider by their bib, and stands from its `km` until that rider's next order.

| Action | The rider | Costs a minute |
|-|-|-|
| `follow` | Sits in, and feels 65% of the wind. Everyone does this until told otherwise | What the pace demands |
| `work` | Takes steady turns on the front | Up to 6 |
| `chase` | Takes hard turns while a rival is up the road and no team-mate is. Otherwise follows | Up to 14 |
| `attack` | Jumps for a kilometer, then spreads what's left over the rest of the stage. Goes back to following if caught by a group with no attackers | Up to 42, then up to 20 |
| `shelter` | Feels 80% of the wind so that `leader` feels 40%, while they're in the same group | What the pace demands |

Up to six willing riders, from any teams, share a group's turns, and each one makes it faster. If
nobody works, it rolls along at an easy pace. Riders who attack from a group at the same kilometer
go together, and one who then follows gets a free ride. A group that's caught joins its catchers,
apart from anyone who can't pay for their pace. A sprint goes by style, slope and energy left.

## What's proved, and what's tested
**Proved:**
- Given a group and its pace, a rider is dropped exactly when the cheapest place that's open to them
  costs more than they have, and otherwise pays for their place in full. One who can afford to
  follow is never dropped, whatever their orders. Being sheltered takes a helper in that group who
  can pay for it. What a place costs, and which group and pace a rider meets, are only tested.
- The standings that are worked out from a list of stage results have everyone who finished the last
  one, in order of time, and each time is exactly the sum of stage times less bonuses. Fetching the
  results and sending the standings are only tested.
- A night never fully makes up for an effort, and a harder day never leaves a rider fresher. That
  each rider starts with their own tiredness is only tested.
- No change to the stored data alters a result, or saves one early or out of order.
- Orders that pass the check on their way in command only that team's riders.
- Saved orders are opened in just two functions, and one opens only the caller's. The other is for
  riding the stage, and checks on every call that the orders have closed.

**Checked on every change to the data:** only a manager gives their team orders, and only before the
stage starts; the start list is fixed once a race starts; every rider gets exactly one time.

**Tested:** the physics and the tactics, by examples and by generated races that are judged
kilometer by kilometer; the commentary; who may use each route; crashes and disk faults as a stage
starts; and the largest stage on the built server, where 300 riders over 300 km take about 0.2 s.
