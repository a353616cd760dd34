// Rides the largest stage that the limits allow on the built server: 50 teams of six, 300 km of
// ever-changing road, and 120 orders from each team. Eight managers ask for a trial at once. Then
// it reads every report, and checks that the result outlasts a kill.
import exec
import json
import random
import settings
import tasks
import web

const password = "a long password"

// Starts the server, and waits until it says that it's ready.
fn start() -> exec.Child {
  program = settings.program("PROGRAM") else panic("PROGRAM isn't set")
  environment: List<exec.Variable> = [
    exec.Variable { name: "ORGANIZER_NAME", value: "workshop" },
    exec.Variable { name: "ORGANIZER_PASSWORD", value: password },
  ]
  options = exec.Start {
    output: :pipe,
    error: :inherit,
    overrides: exec.any_environment(),
    env: environment,
  }

  :started(server) = exec.start(program, options) else panic("the server didn't start")
  if Exec.stream(server, :output)?.next() is none { panic("the server didn't start") }
  server
}

fn signed_in(url: Url, path: Url, name: Str) -> web.Client {
  guest = web.Client { site: web.site(url) }
  login = json.object().put("name", name).put("password", password).finish()
  token = guest.post_json<json.Tree>(path, login).at("token").text()
  web.Client { ..guest, auth: web.bearer_from_secret(copy token, url) }
}

data Section is json.Json { km: Int, gradient: Int }
data Stage is json.Json { name: Text, sections: List<Section> }
data Race is json.Json { name: Text, starts_at: Moment, stages: List<Stage> }
data Rider is json.Json { name: Text, style: Text }
data Team is json.Json { name: Text, riders: List<Rider> }

data Order is json.Json {
  rider: Int,
  km: Int,
  action: Text,
  leader: Int?,
  rivals: List<Int>?,
  gap: Int?,
}

data Orders is json.Json { orders: List<Order> }

fn longest_name(number: Int) -> Text { "{number}".pad_end(60, 'x') }

fn largest_race(edit rng: random.Rng, starts_at: Moment) -> Race {
  sections = List.filled_by(300, _ => Section { km: 1, gradient: rng.below(15) - 7 })
  Race {
    name: longest_name(0),
    starts_at,
    stages: List.filled(7, Stage { name: longest_name(0), sections }),
  }
}

fn full_team(number: Int) -> Team {
  styles: [Str] = ["climber", "all_rounder", "rouleur", "sprinter"]
  riders = List.filled_by(6, i => Rider { name: longest_name(i), style: styles[(number + i) % 4] })
  Team { name: longest_name(number), riders }
}

// One rider from each of the next `count` teams.
fn rivals_of(edit rng: random.Rng, team: Int, count: Size) -> List<Int> {
  List.filled_by(count, i => ((team + i) % 50 + 1) * 10 + rng.below(6) + 1)
}

// Most riders offer to work, which is what takes longest to ride.
fn most_orders(edit rng: random.Rng, team: Int) -> Orders {
  actions: [Str] = ["work", "work", "work", "chase", "attack", "shelter", "mark"]
  orders = List.filled_by(120, i => {
    action = actions[rng.below(actions.size)]
    is_leashed = action == "chase" and rng.below(2) == 0
    Order {
      rider: team * 10 + i % 6 + 1,
      km: i / 6 * 15 + rng.below(15),
      action,
      leader: if action == "shelter" { team * 10 + (i + 1) % 6 + 1 } else { none },
      rivals: if action == "mark" {
        rivals_of(edit rng, team, 3)
      } else if is_leashed {
        rivals_of(edit rng, team, 10)
      } else {
        none
      },
      gap: if is_leashed { rng.below(120) } else { none },
    }
  })

  Orders { orders }
}

fn try_stage(managers: [web.Client], race: Str) {
  began = Clock.monotonic()
  trials =
    tasks.map(managers, manager => manager.get_json<json.Tree>("/races/{race}/stages/1/trial"))
  Log.line("{trials.size} trials took {Clock.monotonic() - began}")
  for trial in trials {
    if trial.at("finishers").items().count() != 300 { panic("a rider has no time in a trial") }
    if trial.at("time_checks").items().count() != 30 { panic("a trial lacks a time check") }
  }
}

fn main() {
  url = settings.url("URL") else panic("URL isn't set")
  var server = start(), rng = random.new(1)
  organizer = signed_in(url, "/login", "workshop")
  managers = List.filled_by(51, i => signed_in(url, "/join", "manager{i}"))

  starts_at = Clock.now() + 15s
  created = organizer.post_json<json.Tree>("/races", json.encode(largest_race(edit rng, starts_at)))
  race = created.at("id").text()
  for at, manager in managers[..50] {
    _ = manager.post("/races/{race}/teams", :json(json.encode(full_team(at + 1))))
  }

  for at, manager in managers[..50] {
    orders = web.Request { method: "PUT", body: :json(json.encode(most_orders(edit rng, at + 1))) }
    _ = manager.request("/races/{race}/stages/1/orders", orders)
  }

  one_more = web.Request { method: "POST", body: :json(json.encode(full_team(51))) }
  if managers[50].send("/races/{race}/teams", one_more).status() != 409 {
    panic("the race isn't full")
  }

  try_stage(managers[..8], race)
  while organizer.get_json<json.Tree>("/races/{race}").at("stages_ridden").int() == 0 {
    if Clock.now() > starts_at + 30s { panic("the stage wasn't ridden") }
    _ = tasks.sleep(50ms)
  }

  Log.line("the result came {Clock.now() - starts_at} after the start")
  result = organizer.get_json<json.Tree>("/races/{race}/stages/1/result")
  standings = organizer.get_json<json.Tree>("/races/{race}/standings")
  gaps = organizer.get_json<json.Tree>("/races/{race}/stages/1/gaps")
  told = organizer.get_json<json.Tree>("/races/{race}/stages/1/commentary")
  if result.at("finishers").items().count() != 300 { panic("a rider has no time") }
  if standings.at("standings").items().count() != 300 { panic("a rider has no standing") }
  if gaps.at("time_checks").items().count() != 30 { panic("a time check is missing") }
  Log.line("the commentary has {told.at("commentary").items().count()} remarks")

  _ = exec.stop(server, :kill, 0s)
  server = start()
  if organizer.get_json<json.Tree>("/races/{race}/stages/1/result") != result {
    panic("the result changed")
  }

  if exec.stop(server, :term, 10s) is not :exited(0) { panic("the server didn't stop cleanly") }
}
