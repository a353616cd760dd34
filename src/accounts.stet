// Signing up, logging in and leaving, and who the organizer is.
import error
import settings
import server/account
import server/http { Anyone, NoLimit, Request, Response, SignedIn }
import server/members
import server/rules
import server/verbs { Verbs }
import ./state { database, member_role, organizer_role, State }

pub fn add_routes(edit router: http.Router<Text>) {
  router.write("POST /logout", log_out)

  // These hash a password, so they get a longer time limit.
  router.with(members.slow, group => {
    group.write("POST /join", join)
    group.write("POST /login", log_in)
    group.write("DELETE /me", leave)
  })

  members.on_removed(edit router, database, State.remove_member)
}

// server/members limits the rate of these two itself.
fn join(_: Anyone<NoLimit>, request: Request) -> Response {
  members.sign_up_by_name(request, database)
}

fn log_in(_: Anyone<NoLimit>, request: Request) -> Response {
  members.log_in_by_name(request, database)
}

fn log_out(caller: SignedIn<Text>, request: Request) -> Response {
  members.log_out(request, caller, database)
}

// Ten minutes after logging in, a member has to send their password to do this.
fn leave(caller: SignedIn<Text>, request: Request) -> Response {
  if caller.role >= organizer_role {
    fail error.conflict("an organizer's account can't be deleted", code: "is_organizer")
  }

  password = account.password_if_sent(request)
  members.delete_account(request, caller, password, database, password_grace: 600s)
}

// Makes ORGANIZER_NAME's account if it's new. If that account is an organizer's, every other
// organizer becomes an ordinary member.
pub fn appoint_organizer() {
  members.add_admin_from_env("ORGANIZER_NAME", "ORGANIZER_PASSWORD", database, organizer_role)
  name = settings.text("ORGANIZER_NAME") else return
  database.change(rules.no_caller(), (_, tx) => {
    named = tx.members.by_name(name) else return
    if named.role < organizer_role { return }

    tx.allow_when_full()
    for member in tx.members.list().items {
      if member.role >= organizer_role and member.id != named.id {
        members.set_role(edit tx, member.id, member_role, members.allowed_by_app(), database)
      }
    }
  })
}
