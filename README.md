# Breakaway by Post

Breakaway by Post is an HTTP service for a cycling stage race that's played by orders. A bicycle
workshop lays out up to a week of stages. Its customers each enter a team, and tell their riders when
to attack, chase, mark a rival or shelter a leader. Each evening the service rides the stage, and
publishes times, gaps and a commentary:

    2: Fay (Blue) attacks.
    20: Fay (Blue) leads the bunch by 1:26.
    25: The chase is taken up by Red.
    38: Fay (Blue) is caught by the bunch.

Start with [your first race](#your-first-race). Managers then need [how to race](#how-to-race) and
[the routes](#the-routes), and the workshop needs [running the server](#running-the-server). The rest
is on [what's proved and what's tested](#whats-proved-and-whats-tested), and on [the code](#the-code).
NOTES.md has the finer rules.

## Your first race
Build the server, and start it with a name and a password for the organizer:

```sh
stet build
ORGANIZER_NAME=workshop ORGANIZER_PASSWORD='spokes and sprockets' tmp/main
```

Then run this in a second terminal. It needs curl 7.82 or later and Python 3, and takes a minute.

```sh
api=127.0.0.1:8080
field() { python3 -c "import json, sys; print(json.load(sys.stdin)['$1'])"; }
soon=$(python3 -c "import time; print(time.strftime('%FT%TZ', time.gmtime(time.time() + 60)))")

# The organizer lays out a race of one stage, which starts in a minute.
boss=$(curl -s $api/login --json '{"name": "workshop", "password": "spokes and sprockets"}' | field token)
race=$api/races/$(curl -s $api/races -H "Authorization: Bearer $boss" --json '{
  "name": "Spring Tour", "starts_at": "'$soon'",
  "stages": [{"name": "Beacon Hill", "sections": [{"km": 60, "gradient": 0}, {"km": 8, "gradient": 7}]}]
}' | field id)

# Ann signs up and enters a team, whose riders get the bibs 11 and 12.
ann=$(curl -s $api/join --json '{"name": "ann", "password": "a long password"}' | field token)
curl $race/teams -H "Authorization: Bearer $ann" --json '{"name": "Red", "riders": [
  {"name": "Ada", "style": "climber"}, {"name": "Bea", "style": "rouleur"}]}'

# She tells Bea to shelter Ada, and Ada to attack on the climb. Then she tries that plan.
curl -X PUT $race/stages/1/orders -H "Authorization: Bearer $ann" --json '{"orders": [
  {"rider": 12, "km": 0, "action": "shelter", "leader": 11},
  {"rider": 11, "km": 62, "action": "attack"}]}'
curl $race/stages/1/trial -H "Authorization: Bearer $ann"

# Once the stage has been ridden, anyone can read what happened.
sleep 61
curl $race/stages/1/commentary
curl $race/standings
```

The commentary ends with "Ada (Red) wins alone, 8:46 ahead of Bea (Red)."

## How to race
### Riders
A team has up to six riders. It gets the lowest free number, and team 3's bibs are 31, 32 and so on.

A `climber` is best uphill, a `rouleur` is best on the flat, and a `sprinter` is fastest in a flat
finish but the first to be dropped on a hill. An `all_rounder` is second best at each.

Every rider has a tank of 1,000 kilojoules. Easy riding is free, and anything harder drains it, most of
all uphill. It doesn't refill during a stage, and a night gives back only half of what's missing.

### Orders
An order names a rider by their bib, and stands from its `km` until that rider's next order. A team
can give up to 120 for each stage, and can replace them until that stage starts. They don't carry over
to the next one. Two orders for one rider at the same kilometer are refused.

| Action | The rider | Costs a minute |
|-|-|-|
| `follow` | Sits in, and feels 65% of the wind. Everyone does this until told otherwise | What the pace demands |
| `work` | Takes steady turns on the front | Up to 6 |
| `chase` | Takes hard turns while a rival is up the road and no team-mate is, or as `rivals` and `gap` say. Otherwise follows | Up to 14 |
| `attack` | Jumps for a kilometer, then spreads what's left over the rest of the stage. If caught by a group with no attackers, follows from the next kilometer mark, even if they can't stay with it | Up to 42, then up to 20, at their own pace |
| `shelter` | Feels 80% of the wind so that `leader` feels 40%, while they're in the same group | What the pace demands |
| `mark` | Follows, and goes with an attack that one of `rivals` leaves their group in | What the pace demands |

Helpers share the job. In each kilometer, of those who could shelter a leader, only the one with the
most energy left does, with ties to the lower bib. The others pay as followers, and their orders stand.

### Groups
Up to six willing riders, from any teams, share a group's turns. More of them go faster, and one who
would slow the others just follows. Whenever a pace is set, of those who offer and could go equally
fast, the ones with the most energy left take the turns, with ties to the lower bib. If nobody works,
the group rolls along at its best riders' easy pace.

Riders who attack from a group at the same kilometer go together, and one who then follows takes no
turns, but still pays for the pace. A group that's caught joins its catchers, apart from anyone who
can't pay for their pace.

Small gaps close by these rules:
- A group that would reach a kilometer mark within two seconds of another closes the gap, if those who
  are taking turns can all pay for the faster pace, even past their order's usual cost. Anyone that it
  passes on the way may follow it.
- A group in which nobody works closes no gap, except to its own attackers. So two such groups can stay
  a second apart.
- An attack that would gain two seconds or less is simply followed. But it can still get clear, without
  its markers, by closing a gap ahead.
- A caught rider who gains over two seconds pays as a follower for that whole kilometer.
- Nobody sets a pace of over 80 km/h, except to close a gap. So an attack on a steep descent fails
  unless it closes one.

Two things can cost your riders more than you'd expect:
- **The best riders' easy pace can empty the others,** even though nobody works. Over 25 km at 10%, one
  climber with no orders leaves six rouleurs with almost nothing. No order lets them sit up, and a
  helper can do the same to their own leader.
- **Following a stronger attacker can cost over 42 a minute.** On 1 km at 10%, a rouleur who attacks at
  the same time as a climber pays 82 a minute.

### The finish
A group shares one time, with the fraction of a second dropped. Its sprint goes by style, slope and
energy left, and costs nothing. Equal sprinters are separated by a draw, which is the only chance in a
stage. The first three finishers get bonuses of 10, 6 and 4 seconds.

The standings go by the sum of each rider's stage times, less their bonuses. A tie goes to the lower
sum of stage places, and then to the better place in the last stage.

### Answering rivals
These orders have Blue's leader, 21, go whenever 11 or 32 does. Meanwhile 22 lets anyone else go, and
holds those two to about two minutes. From km 40, 23 chases any break that has no Blue rider in it.

```json
{"orders": [
  {"rider": 21, "km": 0, "action": "mark", "rivals": [11, 32]},
  {"rider": 22, "km": 0, "action": "chase", "rivals": [11, 32], "gap": 120},
  {"rider": 23, "km": 40, "action": "chase"}]}
```

**`mark`** needs one to three `rivals`. A marker takes no turns, and can be sheltered. When a rival
starts an attack from the marker's group, or goes with one as a marker, the marker leaves with it at
that same kilometer, if both of these hold:
- The rival goes as a marker, or their own pace is over two seconds a kilometer faster than the rest
  would go with every marker staying. An attacker's own pace is the attackers' pace if they can pay to
  follow it, or else the pace of the attackers who can't, and so on. So a feeble attack can't draw a
  leader from their helper, even if someone else attacks too.
- The marker can pay to follow the attackers' pace for the kilometer, with no shelter. That's the pace
  of the fastest, even if the rival can't hold it. Trying costs nothing.

Markers who go count as up the road, leave their helpers behind, and can be dropped. They aren't
attackers, and their order still stands after a catch or a drop. Markers who only watch each other go
nowhere.

**`chase`** may have one to ten `rivals`, and a `gap` of 0 to 3600 whole seconds, which is 0 if it's
left out. With `rivals`, the rider chases only while one of them is up the road by at least `gap`,
even if a team-mate is up the road too. Without, no team-mate may be up the road, and the front of the
race has to lead by at least `gap`. That's judged at the start of each kilometer, from the chaser's own
group, in whole seconds as the time checks give gaps. Those who are just leaving that group are up the
road by 0.

Rivals have to be different riders, of other teams, who are on the start list when the orders are
given. A bad `rivals` or `gap`, or either on an action that doesn't take it, gets 400, and the earlier
orders stay.

An order names a bib, and not a person. On the day, it means whoever wears it then, and a bib that
nobody wears is ignored. So if a rival team withdraws, a rider whose rivals have all gone just
follows, and if a new team takes its number, they mark or chase the newcomers. Check the start list
before the first stage.

### Trying a stage
Save your orders, and `GET /races/:race/stages/:n/trial` rides the stage there and then. You can change
them and try again as often as you like, since a trial changes nothing. Here Red has told Ada to attack
at km 18 of a flat 20, and the other seven finishers are left out:

```json
{"finishers": [
  {"place": 1, "bib": 11, "rider": "Ada", "team": "Red", "seconds": 1666, "gap": 0, "bonus": 10,
   "energy_left": 927, "tiredness": 37}],
 "time_checks": [
  {"km": 10, "groups": [{"gap": 0, "bibs": [11, 12, 21, 22, 23, 24, 25, 26]}]},
  {"km": 20, "groups": [{"gap": 0, "bibs": [11]}, {"gap": 26, "bibs": [12, 21, 22, 23, 24, 25, 26]}]}],
 "commentary": [
  {"km": 0, "text": "The flag drops, with 20 km to ride."},
  {"km": 18, "text": "Ada (Red) attacks."},
  {"km": 20, "text": "Ada (Red) wins alone, 0:26 ahead of Sam (Blue)."}]}
```

A trial has the real course and rules of the road, the whole start list as it stands, and the energy
that each rider will start with. So it's a good guide to what a plan costs, but not to who will win:
- **Every other team just follows.** Their orders are secret, and a trial that used them would give them
  away. Nobody chases or marks your attack, and your own `mark` has no rival's attack to answer. In
  the evening, their orders can change both your time and what you spend.
- **There's no draw.** Where the evening would use it, the lower bib comes first. So equal sprinters may
  swap places and bonuses in the evening, and the commentary may name riders in another order, or name
  others from the same group.
- **The start list can change** until the first stage starts.

If no rival gives orders, and your orders and the start list stay the same, the evening has the trial's
times, energy and gaps.

Only the next stage can be tried, and only until it starts. One that has started gets 409 `started`,
and a later one gets 409 `not_next`. A member with no team in the race gets 404.

## The routes
A member is anyone who has signed up, and a manager is a member who has a team in the race. They send
their token as `Authorization: Bearer TOKEN`. Times are in seconds, and energy is in kilojoules.

| Route | Who | What it does |
|-|-|-|
| `POST /join`, `/login` | anyone | Signs up or logs in, and returns a token |
| `POST /logout`, `DELETE /me` | member | Ends the session, or deletes the account |
| `POST /races` | organizer | Lays out 1 to 7 stages of up to 300 km, with gradients from -20 to 20% |
| `DELETE /races/:race`, `…/teams/:number` | organizer | Cancels a race or removes a team, before the start |
| `GET /races` | anyone | Lists the races. It takes a `limit` of 1 to 200, and a page's `next` as `from` |
| `GET /races/:race`, `…/teams` | anyone | Shows the course, or the start list |
| `POST /races/:race/teams` | member | Enters their one team, before the start. A race takes 50 teams |
| `GET`, `DELETE /races/:race/my-team` | manager | Shows the team, or withdraws it before the start |
| `PUT`, `GET /races/:race/stages/:n/orders` | manager | Replaces or shows the team's orders |
| `GET /races/:race/stages/:n/trial` | manager | Tries the next stage |
| `GET /races/:race/stages/:n/result` | anyone | Shows places, times, gaps, bonuses, energy left and tiredness |
| `GET /races/:race/stages/:n/gaps` | anyone | Shows every group and its gap, each 10 km and at the finish |
| `GET /races/:race/stages/:n/commentary` | anyone | Tells the story of the stage |
| `GET /races/:race/standings` | anyone | Shows overall times and gaps |

### Laying out a race
`starts_at` is the time of the first stage, and has to be in the next ten years. Stages are exactly 24
hours apart, so in a week when the clocks change, the local hour changes too. A course can't be edited.
The organizer cancels the race and lays it out again, and teams have to enter again.

### Names
A name for a race, a stage, a team or a rider has 1 to 60 characters, counting invisible ones, which
are Unicode's default ignorable characters. A new name needs a letter or a digit that isn't invisible,
or it gets 400. A digit is 0 to 9 in any script, so a name that's only an emoji, "²" or "Ⅷ" is
refused. Names are kept and shown as typed.

A team with a rival's name gets 409 `name_taken`, and one with two riders of the same name gets 400.
Riders of different teams may share one. Two names are the same if they differ only in case, in how an
accent was typed, in invisible characters, or in the kind or length of a run of white space. That has
two limits:
- **Turkish names can differ only in case,** and still count as different, as "Kırmızı" and "KIRMIZI"
  do, or "İpek" and "ipek".
- **Look-alikes are allowed,** so a team can pass for another by using Cyrillic е for e, or by adding a
  blank symbol such as U+2800. The organizer can remove it before the start, though its manager is free
  to enter again.

### Deleting an account
When a member deletes their account, their orders go, and so do their teams in races that haven't
started. In other races their team stays, and rides on without orders. The organizer can't delete their
account, and gets 409 `is_organizer`.

**A team may still start if its account is deleted moments before the start, or before the server
stops,** and it may even ride its orders. The team is taken out just after the account goes, so the
start can come first, or can pass while the server is down.

## Running the server
The server listens on 127.0.0.1:8080, which `HOST` and `PORT` change. It keeps its data in data/, or in
the folder that `DATA` names. Stages that were missed while it was down are ridden as soon as it's back,
with the orders that were in by their start times.

The organizer is the workshop's account, which `ORGANIZER_NAME` and `ORGANIZER_PASSWORD` make as the
server starts. **If its password is lost or leaked, start the server with a new name,** and check that
the new account can log in.
- Whenever the name is an organizer's, new or not, every other organizer becomes an ordinary member for
  good, whatever tokens they hold. Their races and teams stay.
- Starting with no name, or an ordinary member's, changes nobody's powers.
- A name that the server has started with, whether an organizer's or a member's, makes no new organizer,
  even once its account is deleted.
- If a new name or its password is refused, the server logs a warning, and starts with the organizer
  that it had.

## What's proved, and what's tested
### Proved
The proofs cover the road, the results and who may do what, each on its own. Those of the road take the
formula for a kilometer's cost as given, and those of access rely on the library's store and sign-in.

On the road, these hold for every kilometer, as groups split and merge:
- No rider is lost or doubled, and groups reach each mark in order.
- Each rider pays exactly what their speed costs in their place. Less wind or a slower pace never costs
  more, and someone in each group can afford to follow at its pace.
- At a given pace, a rider is dropped exactly when the cheapest place that's open to them costs more
  than they have. They take turns exactly when they've been picked to and can pay.
- A rider who can afford to follow isn't left behind by anyone who began level with them or behind
  them, except by an attack from their own group and the markers who go with it.
- A leader who is free to be sheltered gets shelter exactly when a helper in their group is free to
  give it and can pay. The job goes to the freshest, and then to the lowest bib. The leader arrives
  with a helper who paid, and who began the kilometer in their group.
- A marker goes only if someone attacks from their group, and a rider whom they mark attacks or goes
  as a marker. They get no shelter in that kilometer, and take no turn.
- A chaser takes a turn only if one of their `rivals`, or with no `rivals` the front of the race, began
  the kilometer at least `gap` ahead.

These hold for the results:
- Each rider gets one place, with their group's time and the energy that they have left. Places go by
  group, then by the faster sprint, and then by the draw. The first three get their bonuses, and nobody
  else gets one.
- The standings have everyone who finished the last stage, in order of time. Each time is exactly the
  sum of stage times less bonuses.
- Each rider wakes up with their energy from the race's latest result plus half of what was missing, or
  with a full tank on the first day. So a night never fully makes up for an effort, and a harder day
  never leaves a rider fresher.

These hold for who may do what:
- A result never changes, and is never saved early or out of order. A race changes only by having its
  next stage ridden, and its start list is fixed once it starts.
- Nobody enters a team or gives orders for anyone else, or gives orders once their stage has started.
- The check on orders passes exactly when every rider and leader is in the team, nobody shelters
  themselves, every rival is in another team on the start list, every kilometer is before the finish,
  and no rider has two orders at once.
- Saved orders are opened only for their own manager, or to ride the stage. A rival's make no difference
  to what you get when you ask for your own orders or for a trial, even if it's a refusal.
- A trial is set up only for a manager in the race, and only for the next stage before it starts. It has
  that stage's course and each rider's starting energy, uses no random numbers, and saves nothing.
- Only an organizer lays out or cancels a race, or removes another's team. The call that changes an
  account's role never makes it an organizer's. Only `DELETE /me` removes an account, and the call that
  it makes to do so is never made for an organizer.

### Checked as the server runs
- Every kilometer is checked for two riders who pay to shelter one leader, and is ridden again if so.
- Every time that orders are opened to ride a stage, it's checked that they have closed.
- Every change to the data is checked against four rules. A result has everyone on the start list
  exactly once. A race is canceled only before its start, along with its teams. Orders don't outlive
  their team, and none are given for a stage that has a result.

### Only tested
Everything else is only tested, and that includes the steps between the proofs.

| Part | What is only tested |
|-|-|
| The evening | A stage starts when it's due, and is ridden to its end without a crash. It has that day's course, the riders as they woke up and every team's orders. Each order applies from its kilometer, for as long as it should. |
| Pace | The right riders are picked to take turns, at the right pace and priced for the right number. A follower has someone to follow. Gaps close, and attacks get clear or end, when they should. |
| Shelter | It keeps a leader in the group who couldn't otherwise follow. After a split, the fresher helper keeps the job, and the others aren't free for it. |
| Markers | They go when they should. They stay if the attack is feeble, if they can't pay or if they only watch each other. |
| Chasers | They do chase when they should. A team-mate up the road stops a chase that has no `rivals`. |
| The finish | Each rider sprints as fast as they should, and the finish is given the right groups, slope and draw. The draw changes nobody's time or energy. |
| Reports | The results, gaps, commentary and standings that you're sent tell what happened. The standings use the race's own results, and break ties as they should. |
| Requests | A valid one is accepted, and a bad one gets the right refusal. Orders go through their check with the race's own start list. Names, `rivals` and `gap` keep to their other limits. |
| Secrecy | The routes for orders and trials pass on the real caller, and no other reply gives orders away. |
| Trials | A trial has the whole start list and your orders, puts the lower bib first, and agrees with the evening's stage. |
| The organizer | Starting the server takes the role from every other organizer, and only when it should. `DELETE /me` has no other way to remove their account. |
| Old data | Races that were saved with older names still run. Four pinned races, with no `rivals` or `gap`, still come out the same. |

The road is tested by examples, and by generated races that are judged to the joule and compared with a
slow model. The routes are tested on a simulated machine, through a whole week, with restarts, and with
crashes and disk faults as a stage starts. A script rides the largest stage on the built server, where
300 riders over 300 km take 0.2 to 0.5 s, and a trial of them takes about 0.2 s.

## The code
A change has to pass `stet prove --thorough` and `stet test --thorough --scripts`. Everything is in
src/, apart from the script in test/, and each module's tests are beside it.

| To find | Look in |
|-|-|
| The routes, and the evening's job | `accounts`, `races`, `teams`, `orders`, `trial`, `reports` and `evening` |
| The saved data and its rules | `state`, with `access` for who may read orders |
| How a stage is ridden | `road`, which builds on `reactions`, `pace`, `drafting` and `effort` |
| What comes of a stage | `results`, `standings` and `commentary` |
| What's proved of the road and of secrecy | `fair_road`, `fair_reactions` and `secrecy_proof` |
| The tests' set-up, generators, outside checks and slow model | testing/ |

Spec functions, the checks in `State.rules`, the outside checks and the slow model can look like copies
of the code. Keep them apart from it, so that one slip can't change both.
