// Signing up, logging in and leaving.
import server/account
import server/http { Anyone, NoLimit, Request, Response, SignedIn }
import server/members
import server/saved_state { Tx }
import server/verbs { Verbs }
import ./health
import ./state { database, State }

pub fn add_routes(edit router: http.Router<Text>) {
  router.write("POST /logout", log_out)

  // These hash a password, so they get a longer time limit.
  router.with(members.slow, group => {
    group.write("POST /join", join)
    group.write("POST /login", log_in)
    group.write("DELETE /me", leave)
  })

  // This erases a deleted account's stored replies, and any seat that an earlier version left it.
  members.on_removed(edit router, database, free_seats)
}

// The library makes this change for the deleted member, so `tx.user_id` is the id that it passes.
// This goes by `tx`, as the store's rules do, since their proofs can't know that the two are equal.
fn free_seats(edit state: State, edit tx: Tx, _member_id: Str) { state.leave_all_circles(tx) }

// server/members limits these two itself. Give any other route that lets anyone write a rate limit
// (`stet doc http.Limit`).
fn join(_: Anyone<NoLimit>, request: Request) -> Response {
  members.sign_up_by_name(request, database)
}

fn log_in(_: Anyone<NoLimit>, request: Request) -> Response {
  members.log_in_by_name(request, database)
}

fn log_out(caller: SignedIn<Text>, request: Request) -> Response {
  members.log_out(request, caller, database)
}

// A member has to send their password to do this, however new their session is.
fn leave(caller: SignedIn<Text>, request: Request) -> Response {
  password = account.password_if_sent(request)
  members.confirm_caller(request, caller, password, database, grace: 0s)
  health.save_move(request, caller, (state, tx) => {
    state.delete_account(edit tx)
    http.empty(204)
  })
}
