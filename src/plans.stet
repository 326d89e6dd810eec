// The routes for rating plans.
import error
import json { Json }
import server/http { Created, Reply, Request, Response, SignedIn }
import server/verbs { Verbs }
import ./figures { Money }
import ./paging { Page, Wanted }
import ./plan { Bands }
import ./state { database, Name, Plan }

pub fn add_routes(edit router: http.Router<Text>) {
  router.read("GET /plans", list)
  router.read("GET /plans/:id", show)

  // 500 bands take up to about 100 KB when they're indented.
  router.with(http.Options { max_body: 131_072 }, group => {
    group.write("POST /plans", create)
    group.write("PATCH /plans/:id", change)
  })
}

data PlanFields is Json { name: Name, split_point: Money, bands: Bands }
data PlanReply is Json { id: Text, name: Text, split_point: Money, bands: Bands }

fn reply(id: Str, plan: Plan) -> PlanReply {
  PlanReply { id, name: plan.name, split_point: plan.split_point, bands: plan.bands }
}

fn create(caller: SignedIn<Text>, request: Request, fields: PlanFields) -> Response {
  database.write(request, caller, (state, tx) => {
    id = tx.new_id()
    plan = Plan { name: fields.name, split_point: fields.split_point, bands: fields.bands }
    state.plans.insert(id, plan)
    Created(reply(id, plan)).respond()
  })
}

fn list(_: SignedIn<Text>, request: Request, wanted: Wanted) -> Page<PlanReply> {
  database.read(request, state => {
    paging.reply(state.plans.all().page(wanted.from, wanted.limit, (id, plan) => reply(id, plan)))
  })
}

fn show(_: SignedIn<Text>, id: Str) -> PlanReply {
  reply(id, error.found(database.state().plans.get(id)))
}

fn change(
  caller: SignedIn<Text>,
  request: Request,
  id: Str,
  patch: http.Patch<PlanFields>,
) -> Response {
  database.write(request, caller, (state, _) => {
    current = error.found(state.plans.get(id))
    PlanFields { name, split_point, bands } = patch.applied_to(PlanFields {
      name: current.name,
      split_point: current.split_point,
      bands: current.bands,
    })

    plan = Plan { ..current, name, split_point, bands }
    if plan != current {
      state.plans.put(id, Plan { ..plan, revision: current.revision + 1 })
    }

    http.json_of(200, reply(id, plan))
  })
}
