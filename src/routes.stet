// The routes. Each handler makes its checks in the order of the spec's failures, and one that
// writes makes them inside its change, so that no other caller can come between.
import json { Json }
import server/http { Body, Request, Response, SignedIn }
import server/rules
import server/verbs { Verbs }
import ./fields { Fields }
import ./people { is_desk }
import ./refusal { Refusal }
import ./state { State, database }

type Caller = SignedIn<Text>

pub fn add_routes(edit router: http.Router<Text>) {
  router.write("PUT /installers/:name*", set_certified)
}

// Makes one change, which is given the caller's name. A refusal undoes it.
inline fn change(
  request: Request,
  caller: Caller,
  action: fn(edit State, Str) -> Response fails Refusal,
) -> Response {
  // The spec has no idempotency keys, and says that repeats are separate.
  database.write(request, rules.caller(caller).ignore_idempotency_key(), (state, tx) => {
    action(edit state, tx.user_id) catch refusal { fail refusal.to_error() }
  })
}

data Installer is Json { name: Text, certified: Bool }

fn set_certified(caller: Caller, request: Request, name: http.WithSlashes, body: Body) -> Response {
  change(request, caller, (state, user) => {
    if not is_desk(user) { fail Refusal.forbidden }
    certified = Fields(body.bytes, ["certified"]).bool("certified")
    installer = people.known(name.text)
    if certified { state.certify(installer) } else { state.decertify(installer) }
    http.json_of(200, Installer { name: installer, certified })
  })
}
