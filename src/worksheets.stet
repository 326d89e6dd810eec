// The routes that show an employer's worksheet.
import error
import json
import server/cached
import server/http { Request, Response, SignedIn }
import server/sheets
import server/updates
import server/verbs { Verbs }
import ./spreadsheet
import ./state { database }
import ./worksheet { Worksheet }

pub fn add_routes(edit router: http.Router<Text>) {
  // The largest worksheet is tens of megabytes, and the cache copies it without a pause.
  router.with(http.Options { cpu: 5s }, group => {
    group.read("GET /employers/:id/worksheet", show)
    group.read("GET /employers/:id/worksheet.csv", download)
  })

  router.stream("GET /employers/:id/worksheet/changes", watch)
}

fn show(_: SignedIn<Text>, request: Request, id: Str) -> json.RawJson { current(request, id) }

fn download(_: SignedIn<Text>, request: Request, id: Str) -> Response {
  kept = current(request, id)
  request.compute(() => {
    sheet = kept.decode<Worksheet>() catch _ { panic("the cache holds what `current` wrote") }
    sheets.download(
      "{sheet.employer} {sheet.first_year}-{sheet.last_year}.csv",
      spreadsheet.of(sheet),
    )
  })
}

// An open worksheet listens to this, and reads itself again at each event.
fn watch(caller: SignedIn<Text>, edit out: http.Stream, request: Request, id: Str) {
  updates.notify_on_change(request, caller.id, edit out, () => {
    some(error.found(database.state().version_of(id)))
  })
}

// Returns the Worksheet as JSON, since encoding a large one outside `compute` stalls other
// requests.
//
// An entry is kept under the version of the State that it was computed from, and looked up by the
// version that's saved now. So a change has nothing to forget, and a slow computation that ends
// after a revision can't put the old figures back.
fn current(request: Request, employer_id: Str) -> json.RawJson {
  state = database.state()
  version = error.found(state.version_of(employer_id))
  cached.any_answer("worksheets", forever, (Text(employer_id), version), () => {
    now = Clock.now()
    request.compute(() => json.encode_raw(worksheet.compute(state, employer_id, now)))
  })
}
