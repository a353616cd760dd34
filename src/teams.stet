// The routes for entering and withdrawing a team, and the start list.
import error
import json { Json }
import server/http { Anyone, Created, Reply, Request, Response, SignedIn, Staff }
import server/verbs { Verbs }
import ./course { Name }
import ./names
import ./races
import ./roster { Bib, Entrants, max_teams, Style, Team, TeamNumber }
import ./state { database }

pub fn add_routes(edit router: http.Router<Text>) {
  router.write("POST /races/:race/teams", enter)
  router.read("GET /races/:race/teams", list)
  router.read("GET /races/:race/my-team", show_own)
  router.write("DELETE /races/:race/my-team", withdraw_own)
  router.write("DELETE /races/:race/teams/:number", remove)
}

data RiderView is Json { bib: Bib, name: Text, style: Style }
data TeamView is Json { number: Int, name: Text, riders: List<RiderView> }

fn view(team: Team) -> TeamView {
  var riders = List<RiderView>()
  for position, rider in team.riders {
    riders.push(RiderView { bib: team.bib(position), name: rider.name, style: rider.style })
  }

  TeamView { number: team.number, name: team.name, riders }
}

fn lowest_free_number(teams: [Team]) -> TeamNumber? {
  for number in 1..=max_teams {
    if not teams.any(team => team.number == number) { return number }
  }

  none
}

data NewTeam is Json { name: Name, riders: Entrants }
  where names.is_readable(name) and riders.all(rider => names.is_readable(rider.name)),
    "needs a letter or a digit in its name, and in each rider's",
    Set.of(riders.map(rider => names.key(rider.name))).size == riders.size,
    "can't have two riders of the same name"

fn enter(caller: SignedIn<Text>, request: Request, race: Str, new: NewTeam) -> Response {
  database.write(request, caller, (state, tx) => {
    races.check_not_started(state, race, tx.now)
    if state.teams.has((race, tx.user_id)) {
      fail error.conflict("you already have a team in this race", code: "already_entered")
    }

    rivals = state.teams_in(race)
    if rivals.any(rival => names.key(rival.name) == names.key(new.name)) {
      fail error.conflict("another team has that name", code: "name_taken")
    }

    number = lowest_free_number(rivals) else fail error.conflict("the race is full", code: "full")
    team = Team { number, name: new.name, riders: new.riders }
    state.teams.insert((race, tx.user_id), team)
    Created(view(team)).respond()
  })
}

data TeamsView is Json { teams: List<TeamView> }

fn list(_: Anyone, request: Request, race: Str) -> TeamsView {
  database.read(request, state => {
    _ = error.found(state.races.get(race))
    TeamsView { teams: state.teams_in(race).map(view) }
  })
}

fn show_own(caller: SignedIn<Text>, request: Request, race: Str) -> TeamView {
  database.read(request, state => view(error.found(state.teams.get((race, caller.id)))))
}

fn withdraw_own(caller: SignedIn<Text>, request: Request, race: Str) -> Response {
  database.write(request, caller, (state, tx) => {
    _ = error.found(state.teams.get((race, tx.user_id)))
    races.check_not_started(state, race, tx.now)
    state.withdraw(race, tx.user_id)
    http.empty(204)
  })
}

// Anyone can sign up, so the organizer needs a way to turn a team away.
fn remove(caller: Staff<Text>, request: Request, race: Str, number: Int) -> Response {
  database.write(request, caller, (state, tx) => {
    ((_, manager), _) = error.found(state.teams.find(it => it.number, (race, number)))
    races.check_not_started(state, race, tx.now)
    state.withdraw(race, manager)
    http.empty(204)
  })
}
