# Notes

## Open questions
- **Who is the organizer?** The spec doesn't say. Here it's the workshop's own account, which is set
  when the server starts. Any customer may sign up and manage a team.
- **When is "evening"?** The organizer gives the time of the first stage, and the rest follow 24
  hours apart. So in a week when the clocks change, the local hour changes too.
- **What earns a bonus?** Here it's 10, 6 and 4 seconds for the first three on each stage.

## Rules that must always hold
1. My rider is dropped when holding the group's pace would take more energy than they have, and
   only then. Nobody rides on energy that they don't have.
2. Shelter helps only riders in the same group.
3. Overall times are exactly the sum of stage times in whole seconds, less any bonuses.
4. Tiredness carries into the next stage, and a harder day never leaves a rider fresher.
5. Nobody else can read or write my orders, and nobody can give orders once a stage has started.
6. Each stage is ridden once, in order, and never early. Every rider gets a time, and a result never
   changes.
