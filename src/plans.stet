// The routes for rating plans.
import error
import json { Json }
import server/http { Created, Reply, Request, Response, SignedIn }
import server/verbs { Verbs }
import ./figures { Money, Ratio }
import ./paging { Page, Wanted }
import ./bands as plan { Bands }
import ./state { database, Name, Plan }

pub fn add_routes(edit router: http.Router<Text>) {
  router.read("GET /plans", list)
  router.read("GET /plans/:id", show)

  // 500 bands take up to about 100 KB when they're indented.
  router.with(http.Options { max_body: 131_072 }, group => {
    group.write("POST /plans", create)
    group.write("PATCH /plans/:id", change)
  })
}

data PlanFields is Json {
  name: Name,
  split_point: Money,
  loss_limit: Money?,
  medical_only_share: Ratio?,
  bands: Bands,
}

data PlanReply {
  id: Text,
  name: Text,
  split_point: Money,
  loss_limit: Money?,
  medical_only_share: Ratio?,
  bands: Bands,
}

PlanReply is Json { writes_null = true }

fn reply(id: Str, plan: Plan) -> PlanReply {
  Plan { name, split_point, loss_limit, medical_only_share, bands, .. } = plan
  PlanReply { id, name, split_point, loss_limit, medical_only_share, bands }
}

fn plan_of(fields: PlanFields, version: Int) -> Plan {
  PlanFields { name, split_point, loss_limit, medical_only_share, bands } = fields
  if loss_limit is some(limit) and limit < split_point {
    fail error.with_field(error.bad_request("can't be below the split point"), "loss_limit")
  }

  Plan { name, split_point, loss_limit, medical_only_share, bands, version }
}

fn create(caller: SignedIn<Text>, request: Request, fields: PlanFields) -> Response {
  database.write(request, caller, (state, tx) => {
    id = tx.new_id()
    plan = plan_of(fields, version: 1)
    state.plans.insert(id, plan)
    Created(reply(id, plan)).respond()
  })
}

fn list(_: SignedIn<Text>, request: Request, wanted: Wanted) -> Page<PlanReply> {
  database.read(request, state => {
    paging.reply(state.plans.all().page(wanted.from, wanted.limit, (id, plan) => reply(id, plan)))
  })
}

fn show(_: SignedIn<Text>, id: Str) -> PlanReply {
  reply(id, error.found(database.state().plans.get(id)))
}

fn change(
  caller: SignedIn<Text>,
  request: Request,
  id: Str,
  patch: http.Patch<PlanFields>,
) -> Response {
  database.write(request, caller, (state, _) => {
    current = error.found(state.plans.get(id))
    fields = patch.applied_to(PlanFields {
      name: current.name,
      split_point: current.split_point,
      loss_limit: current.loss_limit,
      medical_only_share: current.medical_only_share,
      bands: current.bands,
    })

    plan = plan_of(fields, current.version)
    if plan != current {
      state.plans.put(id, Plan { ..plan, version: current.version + 1 })
    }

    http.json_of(200, reply(id, plan))
  })
}
