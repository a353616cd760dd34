// What the tests of the routes share. They run the real server on a simulated network, disk and
// clock, and each begins just after 09:00 UTC on 2027-03-01.
//
// A `send_` helper returns the reply, for the test to judge. The others expect to succeed.
import json { Json }
import server/scenarios { Reply, TestClient, anonymous, as_user, kill, start, wait }
import ../plan { Order }
import ./fixtures { TeamForm, team }

pub fn crash_and_restart() {
  kill()
  start([])
}

// Restarts the server with this ORGANIZER_NAME. An empty name is the same as none.
pub fn restart_as(name: Str) {
  start(["ORGANIZER_NAME={name}", "ORGANIZER_PASSWORD={name} password"])
}

// Waits until 19:00 on the first day, less this much.
pub fn wait_until_evening(less: Duration) {
  wait(Moment.from_seconds(1_803_927_600) - Clock.now() - less)
}

// Ann's password is "ann password", and so on.
pub fn signed_up(name: Str) -> TestClient {
  as_user(name).with_login(anonymous().post("/join", "name={name}&password={name}+password", :form))
}

pub fn logged_in(name: Str) -> TestClient {
  as_user(name)
    .with_login(anonymous().post("/login", "name={name}&password={name}+password", :form))
}

// These don't use the program's own types, so they can hold what it has to refuse.
pub data SectionForm is Json { km: Int, gradient: Int }
pub data StageForm is Json { name: Text, sections: List<SectionForm> }

pub data RaceForm is Json {
  name: Text = "Spring Tour",
  starts_at: Text = "2027-03-01T19:00:00Z",  // this evening
  stages: List<StageForm>,
}

// Each section is a length in km and a gradient.
pub fn stage_form(name: Str, sections: [(Int, Int)]) -> StageForm {
  StageForm { name, sections: sections.map(((km, gradient)) => SectionForm { km, gradient }) }
}

pub const tour = RaceForm {
  stages: [stage_form("The Levels", [(60, 0)]), stage_form("Beacon Hill", [(30, 0), (10, 7)])],
}

pub fn send_race(member: TestClient, form: RaceForm) -> Reply {
  member.post("/races", json.encode(form))
}

// Returns the race's path.
pub fn lay_out(form: RaceForm, organizer: TestClient? = none) -> Text {
  "/races/{send_race(organizer else logged_in("workshop"), form).text_at("id")}"
}

// The statuses for laying out a race, removing this one's first team, and canceling it.
pub fn try_organizing(member: TestClient, race: Str) -> List<Int> {
  replies = [send_race(member, tour), member.delete("{race}/teams/1"), member.delete(race)]
  replies.map(reply => reply.status())
}

// For tests in which it hardly matters who rides.
pub fn trio(name: Str) -> TeamForm {
  team(name, [("{name} Goat", :climber), ("{name} Diesel", :rouleur), ("{name} Rocket", :sprinter)])
}

pub fn send_team(manager: TestClient, race: Str, form: TeamForm) -> Reply {
  manager.post("{race}/teams", json.encode(form))
}

// Signs up a manager, and enters their team.
pub fn enter_team(race: Str, manager_name: Str, form: TeamForm) -> TestClient {
  manager = signed_up(manager_name)
  expect send_team(manager, race, form).status() == 201
  manager
}

// Orders as they're sent, and as they're shown back.
pub fn orders_json(orders: List<Order>) -> Text { json.object().put("orders", orders).finish() }

pub fn send_orders(manager: TestClient, race: Str, stage: Int, orders: List<Order>) -> Reply {
  manager.put("{race}/stages/{stage}/orders", orders_json(orders))
}

pub fn give_orders(manager: TestClient, race: Str, stage: Int, orders: List<Order>) {
  expect send_orders(manager, race, stage, orders).status() == 200
}

// One field of each finisher, from first to last.
pub fn column(reply: Reply, field: Str) -> List<Int> {
  List.filled_by(reply.int_at("finishers.size"), at => reply.int_at("finishers.{at}.{field}"))
}

// The path to a rider's line in one of a reply's lists.
pub fn line_for(reply: Reply, list: Str, bib: Int) -> Text {
  lines = List.filled_by(reply.int_at("{list}.size"), at => "{list}.{at}")
  lines.first_where(line => reply.int_at("{line}.bib") == bib) else panic("a rider has no line")
}

pub fn is_conflict(reply: Reply, code: Str) -> Bool {
  reply.status() == 409 and reply.text_at("error") == code
}
