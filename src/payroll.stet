// The routes for an employer's payroll. There's one row for each year and class code, so a row
// that's entered twice isn't counted twice.
import error
import json { Json }
import server/http { Request, Response, SignedIn }
import server/verbs { Verbs }
import ./figures { LossRate, Money, Ratio }
import ./losses { Exposure }
import ./paging { Page, Wanted }
import ./state { class_key, database, State, Year }
import ./years

pub fn add_routes(edit router: http.Router<Text>) {
  router.read("GET /employers/:id/payroll", list)

  // A `*` lets that part have a slash, sent as %2F. So a year such as 2024/25 reaches `put`, which
  // tells the rater the field and its rule. Without it, the router would refuse the path first.
  router.write("PUT /employers/:id/payroll/:year*/:class_code*", put)
  router.write("DELETE /employers/:id/payroll/:year/:class_code", remove)
}

// It's text, since many codes begin with a zero.
type ClassCode = Text where 1 <= it.size <= 10 and it.bytes.all(b => b.is_digit() or b.is_letter())

data RowFields is Json { payroll: Money, expected_loss_rate: LossRate, discount_ratio: Ratio }

data RowReply is Json {
  year: Int,
  class_code: Text,
  payroll: Money,
  expected_loss_rate: LossRate,
  discount_ratio: Ratio,
}

fn reply(year: Int, class_code: Str, exposure: Exposure) -> RowReply {
  Exposure { payroll, expected_loss_rate, discount_ratio } = exposure
  RowReply { year, class_code, payroll, expected_loss_rate, discount_ratio }
}

// Refuses a new row whose code differs from a saved one's only in leading zeros.
fn check_class(state: State, id: Str, year: Int, code: Str) {
  rows = state.payroll.all_with_key(it => it.class, (id, year, class_key(code))).keys()
  (_, _, taken) = rows.first() else return

  // A plain message can't hold text. A code is only letters and digits, so it's safe in the log.
  message = error.any_text("this class already has a row for that year, under the code {taken}")
  fail error.conflict(message, code: "class_taken")
}

fn list(_: SignedIn<Text>, request: Request, id: Str, wanted: Wanted) -> Page<RowReply> {
  database.read(request, state => {
    _ = error.found(state.employers.get(id))
    rows = state.payroll.all().under(id)
    paging.reply(
      rows.page(wanted.from, wanted.limit, ((_, year, code), row) => reply(year, code, row))
    )
  })
}

// It reads the year and the code itself, since a path that doesn't fit its type would get 404.
fn put(
  caller: SignedIn<Text>,
  request: Request,
  id: Str,
  year: http.WithSlashes,
  class_code: http.WithSlashes,
  fields: RowFields,
) -> Response {
  RowFields { payroll, expected_loss_rate, discount_ratio } = fields
  exposure = Exposure { payroll, expected_loss_rate, discount_ratio }
  database.write(request, caller, (state, tx) => {
    policy_year = years.parse(year.text.to_int(), tx.now)
    code = error.check_field(
      "class_code",
      ClassCode.of(class_code.text),
      "must be 1 to 10 letters or digits",
    ).upper_ascii()
    _ = error.found(state.employers.get(id))
    saved = state.payroll.get((id, policy_year, code))
    if saved is none {
      years.check_new(policy_year, tx.now)
      check_class(state, id, policy_year, code)
    }

    if saved != exposure {
      state.payroll.put((id, policy_year, code), exposure)
      state.mark_changed(id)
    }

    http.json_of(200, reply(policy_year, code, exposure))
  })
}

fn remove(
  caller: SignedIn<Text>,
  request: Request,
  id: Str,
  year: Year,
  class_code: ClassCode,
) -> Response {
  code = class_code.upper_ascii()
  database.write(request, caller, (state, _) => {
    _ = error.found(state.payroll.get((id, year, code)))
    state.payroll.remove((id, year, code))
    state.mark_changed(id)
    http.empty(204)
  })
}
