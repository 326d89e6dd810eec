// The routes that show an employer's worksheet.
import error
import json
import server/cached
import server/http { Request, Response, SignedIn }
import server/saved_state
import server/sheets
import server/updates
import server/verbs { Verbs }
import ./spreadsheet
import ./state { database, State, Version }
import ./worksheet { Worksheet }

pub fn add_routes(edit router: http.Router<Text>) {
  // The largest worksheet is tens of megabytes, and the cache copies it without a pause.
  router.with(http.Options { cpu: 5s }, group => {
    group.read("GET /employers/:id/worksheet", show)
    group.read("GET /employers/:id/worksheet.csv", download)
  })

  router.stream("GET /employers/:id/worksheet/changes", watch)
}

fn show(_: SignedIn<Text>, request: Request, id: Str) -> json.RawJson {
  claim if succeeds {
    any current(_, asked) returned kept { asked == id and identical(kept, result) }
  }

  current(request, id)
}

fn download(_: SignedIn<Text>, request: Request, id: Str) -> Response {
  claim if succeeds { current(employer_id: id) returned _ }

  kept = current(request, id)
  request.compute(() => {
    sheet = kept.decode<Worksheet>() catch _ { panic("the cache holds what `current` wrote") }
    sheets.download(
      "{sheet.employer} {sheet.first_year}-{sheet.last_year}.csv",
      spreadsheet.of(sheet),
    )
  })
}

// An open worksheet listens to this, and reads itself again at each event.
fn watch(caller: SignedIn<Text>, edit out: http.Stream, request: Request, id: Str) {
  updates.notify_on_change(request, caller.id, edit out, () => {
    some(error.found(database.state().version_of(id)))
  })
}

// Returns the Worksheet as JSON, since encoding a large one outside `compute` stalls other
// requests.
//
// An entry is kept under the version of the State that it was computed from, and looked up by the
// version that's saved now. So a change has nothing to forget, and a slow computation that ends
// after a revision can't put the old figures back.
fn current(request: Request, employer_id: Str) -> json.RawJson {
  // It reads the saved State once, and both the key and a new entry come from that.
  claim saved_state.Database.state.calls.size <= 1
  claim before cached.any_answer<(Text, Version), json.RawJson>(_, _, key, _) {
    any saved_state.Database<State>.state(_) returned saved {
      key.0 == employer_id and saved.version_of(employer_id) == key.1
    }
  }

  claim before computed_json(source, id, _) {
    any saved_state.Database<State>.state(_) returned saved {
      id == employer_id and identical(source, saved.value)
    }
  }

  // It returns only what the cache gave it for that key.
  claim if succeeds {
    any cached.any_answer<(Text, Version), json.RawJson>(_, _, _, _) returned kept {
      identical(kept, result)
    }
  }

  state = database.state()
  version = error.found(state.version_of(employer_id))
  cached.any_answer("worksheets", forever, (Text(employer_id), version), () => {
    claim if succeeds {
      any computed_json(_, _, _) returned made { identical(made, result) }
    }

    now = Clock.now()
    request.compute(() => computed_json(state, employer_id, now))
  })
}

fn computed_json(state: State, employer_id: Str, now: Moment) -> json.RawJson {
  claim json.try_decode<Worksheet>(result.text()) == worksheet.compute(state, employer_id, now)

  json.encode_raw(worksheet.compute(state, employer_id, now))
}
