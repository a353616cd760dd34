// Breakaway by Post: a cycling stage race that's played by orders, one stage each evening. NOTES.md
// lists the rules that must always hold, and README.md says what's proved and what's tested.

import cores
import settings
import system
import server/auth
import server/config
import server/http
import server/members
import server/private_rows
import server/saved_state
import ./access
import ./accounts
import ./evening
import ./orders
import ./reports
import ./races
import ./state { database, organizer_role }
import ./teams
import ./trial

// Saved orders can only be read through access.stet.
claim never uses private_rows.read_as except [access.own_plan, access.closed_orders]

// An organizer's account is made only once, so nothing may remove it.
claim before members.delete_account(_, caller, _, _, _) { caller.role < organizer_role }
claim never uses members.remove_account except [accounts.leave]

// No account is ever promoted, so a former organizer is a member for good.
claim before members.set_role(_, _, role, _, _) { role < organizer_role }

fn add_routes(edit router: http.Router<Text>) {
  accounts.add_routes(edit router)
  races.add_routes(edit router)
  teams.add_routes(edit router)
  orders.add_routes(edit router)
  trial.add_routes(edit router)
  reports.add_routes(edit router)
  evening.add_job(edit router)
  router.health("/healthz", () => true)
}

fn sign_in(request: http.SignInRequest) -> auth.SignIn<Text> {
  members.identify_caller(request, database.members())
}

// HOSTS lists the names that the server answers to, and DATA is the folder for its data.
fn main() {
  system.private_file_modes()  // so that this machine's other users can't read what it saves
  host = settings.host("HOST") else "127.0.0.1"
  port = settings.port("PORT") else 8080

  http_config = http.Config {
    max_body: 131_072,
    staff_role: organizer_role,
    logged_params: ["race", "stage"],
  }

  // Check the settings first, since opening the data may upgrade it, and that can't be undone.
  http_config.validate(host)
  with saved_state.Store = database.open() {
    accounts.appoint_organizer()
    cores.each(config.core_count(port), _ => {
      http.serve(
        host,
        port,
        http_config,
        sign_in,
        http.coded_errors,
        add_routes,
        store: database.upkeep(),
      )
    })
  }
}
