# Notes

## Rules that must always hold
1. A rider is dropped when holding the group's pace would take more energy than they have, and only
   then. Nobody rides on energy that they don't have.
2. Shelter helps only riders in the same group. In any kilometer, at most one rider pays to shelter a
   given leader, and they began it in that leader's group.
3. Overall times are exactly the sum of stage times in whole seconds, less any bonuses, and only a
   stage's first three finishers get one.
4. Tiredness carries into the next stage, and a harder day never leaves a rider fresher.
5. Nobody else can read or write a manager's orders, or learn of them from a trial. That lasts after
   the stage, though the commentary shows what came of them. Nobody can give orders once a stage has
   started.
6. Each stage is ridden once, in order, and never early. Every rider gets a time, so there's no time
   cut and nobody abandons. Saved results and commentaries never change.
7. A marker joins an attack only when a rider whom they mark leaves the same group in it, as a marker
   or at a pace of their own that gains as much as README.md asks. They pay in full to follow, with no
   shelter in that kilometer, even if the attack is caught before the next mark.
8. A chaser takes no turn in a kilometer that began with nobody whom they chase at least `gap` ahead.
9. A trial is ridden by the same rules of the road as the stage itself, and leaves no trace. The
   orders, the standings and the evening's race are as they would have been without it.
10. Only the current organizer can lay out or cancel a race, or remove another's team.
11. The draw changes no rider's stage time or energy.
12. Saved data still opens, and its races run. That includes older orders, and names that would now be
    refused, which stay as they are.

## Other rules that a user would notice
These are the ones that neither SPEC.md nor README.md gives.

### Entries, orders and trials
- Managers' account names are never shown.
- Nothing stops one person from filling a race with teams from many accounts.
- A null `leader`, `rivals` or `gap` is the same as leaving it out, and isn't shown back.
- A manager isn't told when a rival's bib changes hands. While nobody wears it, orders that name it
  stay saved, but get 400 if they're sent again.
- A trial of a stage whose time has come gets `started`, even if the stage is still waiting to be
  ridden. The one after it gets `not_next` until that result is in.

### On the road
- Where several groups come together in one kilometer, the one from furthest back makes the catch. So
  if it has an attacker, nobody's attack ends.
- An attacker who can't stay with their catchers rides the rest of that kilometer as an attacker. An
  order at the next mark, even to attack, still applies.
- A rider who is taking turns, or has been told to shelter someone, can't be sheltered.
- A helper follows when they can't pay for sheltering. They don't wait for a dropped leader, and still
  pay in the kilometer of the drop.
- One helper has the job for a whole kilometer, even if the group splits between helpers. So if the
  freshest stays with the pace and the leader is dropped, another takes over only at the next mark.
- Whether markers go is judged with only the attackers up the road. Chasers are then judged again, so
  a marker who goes can start a chase, or stop their own team's, in that same kilometer.
- A marker who can't pay draws nobody, and gets no second try until a rival attacks again.

### The commentary
- It follows the front of the race and the bunch, which is the largest group if it has five riders or
  more. Drops and catches elsewhere show only in the gaps. Of two groups or parts of the same size, the
  one ahead counts as the larger.
- If those who'd be called dropped from the bunch include its largest part, and that part is in the
  bunch at that mark, those ahead of it "ride clear of the bunch" instead. Those behind it are dropped,
  in the next line. Attackers, and markers who went with them, count towards a part's size, but aren't
  said to ride clear.
- At every 20th km before the finish, it gives the front group's lead over the next, if there's more
  than one group. A lead of under a second can be given as 0:00.
- An attack counts as clear if only markers who went with it stay with it, and those that it leaves
  aren't said to be dropped. One that's too feeble to draw a marker isn't clear if they simply
  follow it.
- A rider who begins a kilometer alone is left out of its lines on attacks, but rides as they're told.
- Straight after a kilometer's lines on attacks, it names the markers who went and got clear, and then
  those who would have gone but couldn't pay, each by bib. One who went and was caught in the same
  kilometer gets neither line, and nor does one who isn't drawn.
- A team's chase is mentioned once in a stage, however often it stops and starts, and whoever
  it's after.
