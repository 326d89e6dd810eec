// /healthz, which fails while changes can't be saved. The store doesn't say whether it can save, so
// this goes by the requests that it refuses, and by small trial saves after those.
import error
import tasks
import server/http
import server/rules
import ./state { database }

// How long a refusal stands before a trial may end it. A trial is smaller than a real change, so it
// can succeed while those still don't fit.
const refusal_lasts = 30s

pub type SaveStatus { refused_at: MonotonicTime? = none, is_in_doubt: Bool = false }

// Provide it around `cores.each`, so that every core gives the same answer.
pub locked port Saving = SaveStatus { works, note_refusal, note_doubt, start_trial, note_success }

pub fn SaveStatus.new() -> SaveStatus { SaveStatus {} }

fn SaveStatus.works(self) -> Bool { @refused_at is none }

fn SaveStatus.note_refusal(edit self, now: MonotonicTime) { @refused_at = now }

fn SaveStatus.note_doubt(edit self) { @is_in_doubt = true }

// Returns false if no trial is due.
fn SaveStatus.start_trial(edit self, now: MonotonicTime) -> Bool {
  was_in_doubt = replace(edit @is_in_doubt, false)
  if @refused_at is some(then) { now - then >= refusal_lasts } else { was_in_doubt }
}

// A refusal that came during the trial still stands.
fn SaveStatus.note_success(edit self, began: MonotonicTime) {
  if @refused_at is some(then) and then < began { @refused_at = none }
}

pub fn add_routes(edit router: http.Router<Text>) {
  router.health("/healthz", () => Saving.works())
  router.background(run_trials)
}

// Makes the response to every failure, so it also sees those of the library's own changes.
pub fn errors(request: http.Request, failure: error.Error) -> http.Response {
  if failure.status >= 500 and request.method is not "GET" | "HEAD" {
    // Any other failure may only mean that the server is busy, as it is in a flood of logins.
    if failure.status == 507 or failure.source is :store or failure.cause is :missing {
      Saving.note_refusal(Clock.monotonic())
    } else {
      Saving.note_doubt()
    }
  }

  http.coded_errors(request, failure)
}

fn run_trials() {
  while tasks.sleep(200ms) is :woke {
    began = Clock.monotonic()
    if not Saving.start_trial(began) { continue }
    database.change(rules.no_caller(), (state, _) => state.trial_saves += 1) catch _ {
      Saving.note_refusal(Clock.monotonic())
      continue
    }

    Saving.note_success(began)
  }
}
