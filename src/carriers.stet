// The routes for carriers and their scripts' API keys. A key outlasts the account that made it, so
// only the admin manages them.
part proofs/carriers

import error
import json { Json }
import server/account
import server/api_keys
import server/http { Created, Reply, Request, Response, SignedIn, Staff }
import server/members
import server/verbs { Verbs }
import ./audit
import ./figures { value_of }
import ./freshness
import ./paging { Page, Wanted }
import ./state { Carrier, database, Employer, Name, name_key, State }
import ./worksheet { compute, Worksheet }

pub fn add_routes(edit router: http.Router<Text>) {
  router.write("POST /carriers", create)
  router.read("GET /carriers", list)
  router.read("GET /carriers/:id/keys", list_keys)
  router.write("DELETE /carriers/:id/keys/:key_id", revoke_key)
  router.with(members.slow, group => group.write("POST /carriers/:id/keys", create_key))

  // A rename saves each of the carrier's employers, and the usual limit allows only some 150,000.
  router.with(http.Options { cpu: 5s }, group => group.write("PATCH /carriers/:id", change))
}

data CarrierFields is Json { name: Name }
data CarrierReply is Json { id: Text, name: Text }

// Refuses a name that any carrier but this one has.
fn check_name(state: State, id: Str, name: Name) {
  claim fails == is_taken(state, id, name)
  claim if succeeds {
    state.carriers.count_by(it => it.name, name_key(name))
      == if state.carriers.row(id) is some(own) and name_key(own.name) == name_key(name) {
        1
      } else {
        0
      }
  }

  holders = state.carriers.all_with_key(it => it.name, name_key(name)).keys()
  prove if holders.size > 1 { holders[0] != holders[1] }
  prove if holders.size > 0 {
    state.carriers.row(holders[0]) is some(first) and name_key(first.name) == name_key(name)
  }

  if holders.any(holder => holder != id) {
    fail error.conflict("there's already a carrier with that name", code: "name_taken")
  }
}

fn create(admin: Staff<Text>, request: Request, new: CarrierFields) -> Response {
  database.write(request, admin, (state, tx) => {
    id = tx.new_id()
    check_name(state, id, new.name)
    state.carriers.insert(id, Carrier { name: new.name })
    Created(CarrierReply { id, name: new.name }).respond()
  })
}

fn list(_: SignedIn<Text>, request: Request, wanted: Wanted) -> Page<CarrierReply> {
  database.read(request, state => {
    rows = state.carriers.all()
    paging.reply(rows.page(wanted.from, wanted.limit, (id, it) => CarrierReply {
      id,
      name: it.name,
    }))
  })
}

fn change(
  admin: Staff<Text>,
  request: Request,
  id: Str,
  patch: http.Patch<CarrierFields>,
) -> Response {
  database.write(request, admin, (state, _) => {
    current = error.found(state.carriers.get(id))
    CarrierFields { name } = patch.applied_to(CarrierFields { name: current.name })
    rename(edit state, id, name)
    http.json_of(200, CarrierReply { id, name })
  })
}

// Keep the whole change in here, since this is what the claims cover.
fn rename(edit state: State, id: Str, name: Name) {
  // It's refused just when the name is new to this carrier, and another has it.
  claim fails == ((old state).carriers.row(id)?.name != name and is_taken(old state, id, name))
  claim if succeeds { state.carriers.row(id)?.name == name }
  claim if fails or (old state).carriers.row(id)?.name == name { identical(state, old state) }

  // Nothing else changes, but for employers' versions.
  claim every other: Text {
    other == id or state.carriers.row(other) == (old state).carriers.row(other)
  }

  claim identical(state.plans, old state.plans)
    and identical(state.payroll, old state.payroll)
    and identical(state.claims, old state.claims)
  claim every employer_id: Text {
    match ((old state).employers.row(employer_id), state.employers.row(employer_id)) {
      (some(was), some(after)) => after == Employer { ..was, version: after.version }
      (was, after) => was == after
    }
  }

  // This comes before the check, since older data may have another carrier with the same name.
  if state.carriers.get(id)?.name == name { return }
  check_name(state, id, name)
  state.save_carrier(id, Carrier { name })
}

spec fn is_taken(state: State, id: Str, name: Name) -> Bool {
  any other: Text {
    other != id
      and state.carriers.row(other) is some(carrier)
      and name_key(carrier.name) == name_key(name)
  }
}

// It needs the admin's password, so that a stolen session can't make a key.
data NewKey is Json { label: Name, password: account.Password }

// The reply has the key's text as "key", and that's the only time it's shown.
fn create_key(admin: Staff<Text>, request: Request, id: Str, new: NewKey) -> Response {
  _ = error.found(database.state().carriers.get(id))  // A carrier is never removed.
  api_keys.create(
    request,
    http.caller_of_staff(admin),
    new.password,
    new.label,
    database,
    password_grace: 0s,
    rights: :team(id),
    respond: (_, _, key) => Created(key).respond(),
  )
}

data Keys is Json { items: List<api_keys.Key> }

fn list_keys(_: Staff<Text>, id: Str) -> Keys {
  _ = error.found(database.state().carriers.get(id))
  Keys { items: api_keys.list(database.members(), :team(id)) }
}

fn revoke_key(admin: Staff<Text>, request: Request, id: Str, key_id: Str) -> Response {
  database.write(request, admin, (_, tx) => {
    api_keys.revoke(edit tx, :team(id), key_id)
    http.empty(204)
  })
}
