# Notes

## Open questions
None.

## Rules that must always hold
1. My rider is dropped when holding the group's pace would take more energy than they have, and
   only then. Nobody rides on energy that they don't have.
2. Shelter helps only riders in the same group.
3. Overall times are exactly the sum of stage times in whole seconds, less any bonuses.
4. Tiredness carries into the next stage, and a harder day never leaves a rider fresher.
5. Nobody else can read or write my orders, or learn of them from a trial, and nobody can give
   orders once a stage has started.
6. Each stage is ridden once, in order, and never early. Every rider gets a time, and saved results
   and commentaries never change.
7. Only a stage's first three finishers get a bonus.
8. In any kilometer, at most one rider pays to shelter a given leader, and they began it in that
   leader's group.
9. A marker joins an attack only when a rider whom they mark leaves the same group in it, as a marker
   or at a pace of their own that gains over two seconds on the rest. They pay in full to follow.
10. A chaser takes no turn in a kilometer that began with nobody whom they chase at least `gap` ahead.
11. Saved orders still open, and orders without `mark`, `rivals` or `gap` give the same race as they
    did before there were any, except in which of equally fast riders take the turns, and that an
    attacker who can't stay with their catchers stops attacking.
12. A trial is ridden by the same rules of the road as the stage itself.
13. A trial leaves no trace: the orders, the standings and the evening's race are as they would have
    been without it.
14. Only the current organizer can lay out or cancel a race, or remove another's team.
15. The draw changes no rider's stage time or energy.

## Other rules that a user would notice
- The organizer is the workshop's account, which is set when the server starts. Any customer may
  sign up and manage a team. A name that the server has started with, whether an organizer's or a
  member's, makes no new organizer, even once its account is deleted. If a new name or its password is
  refused, the server logs a warning and starts with the organizer that it had.
- The organizer gives the time of the first stage, and stages are exactly 24 hours apart. So in a
  week when the clocks change, the local hour changes too.
- Bonuses are 10, 6 and 4 seconds.
- Everything but orders and trials is public, and needs no account. Orders stay private after the
  stage, though the commentary shows what came of them. Managers' account names are never shown.
- The commentary follows the front of the race and the bunch, which is the largest group if it has
  five riders or more. Drops and catches elsewhere show only in the gaps.
- If those who'd be called dropped from the bunch include its largest part, and that part is in the
  bunch at that mark, those ahead of it "ride clear of the bunch" instead. Those behind it are dropped,
  in the next line. Attackers, and markers who went with them, count towards a part's size, but aren't
  said to ride clear. Of two parts or groups of the same size, the one ahead counts as the larger.
- At every 20th km before the finish, the commentary gives the front group's lead over the next, if
  there's more than one group. A lead of under a second can be given as 0:00.
- A course can't be edited. The organizer cancels the race and lays it out again, and teams have to
  enter again. A race starts within ten years of being laid out.
- Stages that were missed while the server was down are ridden as soon as it's back, with the orders
  that were in by their start times.
- A stage whose time has come can't be tried, and gets `started` even if it's still waiting to be
  ridden. The one after it gets `not_next` until that result is in.
- There's no time cut, and nobody abandons.
- A group shares one time, with the fraction of a second dropped. Equal sprinters are separated by a
  draw, which is the only chance in a stage. A sprint costs no energy.
- An overall tie goes to the lower sum of stage places, and then to the better place in the last stage.
- A group that would reach a kilometer mark within two seconds of another closes the gap if those who
  are taking turns can all pay for the faster pace, even past their order's usual cost. Anyone that it
  passes on the way may follow it. An attack that would gain two seconds or less is simply followed,
  unless it gets clear by closing a gap ahead.
- A group in which nobody works closes no gap, except to its own attackers. So two such groups can
  stay a second apart.
- A caught rider who gains over two seconds pays as a follower for that whole kilometer.
- An attacker who can't stay with their catchers rides the rest of that kilometer as an attacker. An
  order at the next mark, even to attack, still applies.
- Where several groups come together in one kilometer, the one from furthest back makes the catch. So
  if it has an attacker, nobody's attack ends.
- Nobody sets a pace of over 80 km/h, except to close such a gap, so an attack on a steep descent fails
  unless it closes one.
- A helper doesn't wait for a dropped leader, and follows when they can't pay for sheltering. A rider
  who is taking turns, or has been told to shelter someone, can't be sheltered. A helper still pays in
  the kilometer where their leader is dropped.
- One helper has the job for a whole kilometer, even if the group splits between helpers. So if the
  freshest stays with the pace and the leader is dropped, another takes over only at the next mark.
- Whether markers go is judged with only the attackers up the road. Chasers are then judged again, so
  a marker who goes can start a chase, or stop their own team's, in that same kilometer.
- A marker who goes has no shelter in that kilometer, even if the attack is caught before the next mark.
- A marker who can't pay draws nobody, and gets no second try until a rival attacks again.
- An attack counts as clear in the commentary if only markers who went with it stay with it, and those
  that it leaves aren't said to be dropped. One that's too feeble to draw a marker isn't clear if they
  simply follow it.
- A rider who begins a kilometer alone is left out of its lines on attacks, but rides as they're told.
- Straight after a kilometer's lines on attacks, the commentary names the markers who went and got
  clear, and then those who would have gone but couldn't pay, each by bib. One who went and was caught
  in the same kilometer gets neither line, and nor does one who isn't drawn.
- A team's chase is mentioned once in a stage, however often it stops and starts, and whoever it's after.
- A null `leader`, `rivals` or `gap` is the same as leaving it out, and isn't shown back.
- Two orders for one rider at the same kilometer are refused. Orders don't carry over to the next stage.
- Names have 1 to 60 characters, counting invisible ones. A digit is 0 to 9 in any script, so a name
  that's only an emoji, "²" or "Ⅷ" is refused.
- Names that were saved before README.md's rules for names stay as they are, and those races run.
- A team gets the lowest free number, and team 3's bibs are 31, 32 and so on.
- When a member deletes their account, their orders go, and so do their teams in races that haven't
  started. In other races their team stays, and rides on without orders. If they delete it moments
  before a start, or before the server stops, their team may still start, and even ride its orders.
- Nothing stops one person from filling a race with teams from many accounts.
- A manager isn't told when a rival's bib changes hands. While nobody wears it, orders that name it
  stay saved, but get 400 if they're sent again.
