// The routes for rating plans.
import json { Json }
import server/http { Created, Reply, Request, Response, SignedIn }
import server/verbs { Verbs }
import ./figures { Money }
import ./plan { Bands }
import ./state { database, Name, Plan }

pub fn add_routes(edit router: http.Router<Text>) { router.write("POST /plans", create) }

data PlanFields is Json { name: Name, split_point: Money, bands: Bands }
data PlanReply is Json { id: Text, name: Text, split_point: Money, bands: Bands }

fn reply(id: Str, plan: Plan) -> PlanReply {
  PlanReply { id, name: plan.name, split_point: plan.split_point, bands: plan.bands }
}

fn create(caller: SignedIn<Text>, request: Request, fields: PlanFields) -> Response {
  database.write(request, caller, (state, tx) => {
    id = tx.new_id()
    plan = Plan { name: fields.name, split_point: fields.split_point, bands: fields.bands }
    state.plans.insert(id, plan)
    Created(reply(id, plan)).respond()
  })
}
