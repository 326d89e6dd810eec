// The routes that show an employer's worksheet.
import error
import server/http { Request, SignedIn }
import server/verbs { Verbs }
import ./state { database }
import ./worksheet { Worksheet }

pub fn add_routes(edit router: http.Router<Text>) {
  router.read("GET /employers/:id/worksheet", show)
}

fn show(_: SignedIn<Text>, request: Request, id: Str) -> Worksheet {
  database.read(request, state => {
    _ = error.found(state.employers.get(id))
    worksheet.compute(state, id)
  })
}
