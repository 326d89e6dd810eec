// The routes for employers.
import error
import json { Json }
import server/http { Created, Reply, Request, Response, SignedIn }
import server/verbs { Verbs }
import ./paging { Page, Wanted }
import ./state { database, Employer, Name, State, Year }

pub fn add_routes(edit router: http.Router<Text>) {
  router.write("POST /employers", create)
  router.read("GET /employers", list)
  router.read("GET /employers/:id", show)
  router.write("PATCH /employers/:id", change)
}

data EmployerFields is Json { name: Name, plan_id: Text, first_year: Year }
data EmployerReply is Json { id: Text, name: Text, plan_id: Text, first_year: Int }

fn reply(id: Str, employer: Employer) -> EmployerReply {
  EmployerReply {
    id,
    name: employer.name,
    plan_id: employer.plan_id,
    first_year: employer.first_year,
  }
}

fn check_plan(state: State, plan_id: Str) {
  _ = error.check_field("plan_id", state.plans.get(plan_id), "isn't a plan")
}

fn create(caller: SignedIn<Text>, request: Request, fields: EmployerFields) -> Response {
  database.write(request, caller, (state, tx) => {
    EmployerFields { name, plan_id, first_year } = fields
    check_plan(state, plan_id)
    id = tx.new_id()
    employer = Employer { name, plan_id, first_year }
    state.employers.insert(id, employer)
    Created(reply(id, employer)).respond()
  })
}

fn list(_: SignedIn<Text>, request: Request, wanted: Wanted) -> Page<EmployerReply> {
  database.read(request, state => {
    rows = state.employers.all()
    paging.reply(rows.page(wanted.from, wanted.limit, (id, employer) => reply(id, employer)))
  })
}

fn show(_: SignedIn<Text>, id: Str) -> EmployerReply {
  reply(id, error.found(database.state().employers.get(id)))
}

fn change(
  caller: SignedIn<Text>,
  request: Request,
  id: Str,
  patch: http.Patch<EmployerFields>,
) -> Response {
  database.write(request, caller, (state, _) => {
    current = error.found(state.employers.get(id))
    EmployerFields { name, plan_id, first_year } = patch.applied_to(EmployerFields {
      name: current.name,
      plan_id: current.plan_id,
      first_year: current.first_year,
    })

    check_plan(state, plan_id)
    employer = Employer { ..current, name, plan_id, first_year }
    if employer != current {
      state.employers.put(id, Employer { ..employer, version: current.version + 1 })
    }

    http.json_of(200, reply(id, employer))
  })
}
