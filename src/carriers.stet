// The routes for carriers, which the admin sets up.
import json { Json }
import server/http { Created, Reply, Request, Response, SignedIn, Staff }
import server/verbs { Verbs }
import ./paging { Page, Wanted }
import ./state { Carrier, database, Name }

pub fn add_routes(edit router: http.Router<Text>) {
  router.write("POST /carriers", create)
  router.read("GET /carriers", list)
}

data NewCarrier is Json { name: Name }
data CarrierReply is Json { id: Text, name: Text }

fn create(admin: Staff<Text>, request: Request, new: NewCarrier) -> Response {
  database.write(request, admin, (state, tx) => {
    id = tx.new_id()
    state.carriers.insert(id, Carrier { name: new.name })
    Created(CarrierReply { id, name: new.name }).respond()
  })
}

fn list(_: SignedIn<Text>, request: Request, wanted: Wanted) -> Page<CarrierReply> {
  database.read(request, state => {
    rows = state.carriers.all()
    paging.reply(rows.page(wanted.from, wanted.limit, (id, it) => CarrierReply {
      id,
      name: it.name,
    }))
  })
}
