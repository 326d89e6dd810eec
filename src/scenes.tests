// Helpers for the tests that run the real server on a simulated network, disk and clock.
import json
import server/scenarios { OpenStream, Reply, TestClient, anonymous, as_user }
import ./main

pub fn with_server(scene: fn()) {
  scenarios.run(main.main, settings: ["ADMIN_NAME=admin", "ADMIN_PASSWORD=admin password"], scene)
}

pub fn log_in(name: Str) -> TestClient {
  as_user(name)
    .with_login(anonymous().post("/login", "name={name}&password={name}+password", :form))
}

pub fn add_rater(admin: TestClient, name: Str) -> Text {
  body = json.object().put("name", name).put("password", "{name} password").finish()
  admin.post("/raters", body).text_at("id")
}

// Expects a 400 that names this field, and whose message has `rule` in it.
pub fn expect_refusal(reply: Reply, field: Str, rule: Str = "") {
  expect reply.status() == 400 and reply.text_at("field") == field
  expect reply.text_at("message").contains(rule)
}

// Expects a 409 with this code, and whose message has `detail` in it.
pub fn expect_conflict(reply: Reply, code: Str, detail: Str = "") {
  expect reply.status() == 409 and reply.text_at("error") == code
  expect reply.text_at("message").contains(detail)
}

// Opens the events of the worksheet of the employer at this path, and reads the first. A stream
// always begins with one, so that a reconnect misses nothing.
pub fn watch(rater: TestClient, employer: Str) -> OpenStream {
  live = rater.stream("{employer}/worksheet/changes")
  expect live.read_for(1s).size == 1
  live
}

// Returns `body` with this JSON at a path such as "bands.1.max_mod", whether or not it had that
// field. Numbers stay exactly as they're written.
pub fn with_field(body: Str, path: Str, value: Str) -> Text {
  var tree = json.Tree.read_json(body) else panic("the body is JSON")
  field = json.Tree.read_json(value) else panic("the value is JSON")
  if not tree.put_at(path.split('.').list(), field) { panic("the path leads into the body") }
  tree.json()
}

expect with_field(`{"a":[{"b":0.10}]}`, "a.0.c", "1.00") == `{"a":[{"b":0.10,"c":1.00}]}`

pub const sample_plan = `{"name":"2027","split_point":15000,"bands":[`
  + `{"expected_losses_from":0,"weighting":0.05,"ballast":20000},`
  + `{"expected_losses_from":50000,"weighting":0.10,"ballast":25000}]}`

// `sample_plan`, with this JSON for each band's maximum.
pub fn plan_with_maximums(first: Str, second: Str) -> Text {
  with_field(with_field(sample_plan, "bands.0.max_mod", first), "bands.1.max_mod", second)
}

// `sample_plan`, with every optional setting.
pub fn limited_plan() -> Text {
  limited = with_field(sample_plan, "loss_limit", "200000")
  with_field(with_field(limited, "medical_only_share", "0.3"), "bands.1.max_mod", "1.25")
}

// Adds an employer whose experience period is 2023 to 2025, and returns its path.
pub fn add_employer(rater: TestClient, name: Str, plan_id: Str) -> Text {
  body = json.object().put("name", name).put("plan_id", plan_id).put("first_year", 2023).finish()
  "/employers/{rater.post("/employers", body).text_at("id")}"
}

pub fn add_plan(rater: TestClient) -> Text { rater.post("/plans", sample_plan).text_at("id") }

// The body of a payroll row whose expected losses are a hundredth of it, 40% of them primary.
pub fn payroll_of(dollars: Int) -> Text {
  "\{\"payroll\":{dollars},\"expected_loss_rate\":1,\"discount_ratio\":0.4}"
}

pub fn post_carrier(admin: TestClient, name: Str) -> Reply {
  admin.post("/carriers", json.object().put("name", name).finish())
}

pub fn add_carrier(admin: TestClient, name: Str) -> Text { post_carrier(admin, name).text_at("id") }

pub fn rename_carrier(admin: TestClient, carrier_id: Str, name: Str) -> Reply {
  admin.patch("/carriers/{carrier_id}", json.object().put("name", name).finish())
}

pub fn claim_of(carrier_id: Str, number: Str, dollars: Int, year: Int = 2024) -> Text {
  json.object()
    .put("carrier_id", carrier_id)
    .put("number", number)
    .put("year", year)
    .put("reported_value", dollars)
    .finish()
}

// Adds `medical_only`, with this JSON, to a claim or a revision.
pub fn marked(body: Str, medical_only: Str) -> Text {
  with_field(body, "medical_only", medical_only)
}

// An office with one plan, one carrier and one employer, who has no payroll or claims yet.
pub data Office { admin: TestClient, plan_id: Text, carrier_id: Text, acme: Text }

pub fn open_office() -> Office {
  admin = log_in("admin")
  plan_id = add_plan(admin)
  Office {
    admin,
    plan_id,
    carrier_id: add_carrier(admin, "Mutual"),
    acme: add_employer(admin, "Acme", plan_id),
  }
}

// Gives Acme a claim, and returns its path.
pub fn Office.add_claim(self, number: Str, dollars: Int, year: Int = 2024) -> Text {
  created = @admin.post("{@acme}/claims", claim_of(@carrier_id, number, dollars, year))
  "{@acme}/claims/{created.text_at("id")}"
}

// Gives Acme a mod of exactly 1.045 before rounding, and returns its largest claim's path.
pub fn Office.enter_sample(self) -> Text {
  _ = @admin.put("{@acme}/payroll/2023/0042", payroll_of(2_500_000))
  _ = @admin.put("{@acme}/payroll/2025/8810", payroll_of(5_000_000))
  largest = @add_claim("WC-3", 65_000, year: 2025)
  _ = @add_claim("WC-1", 4_000, year: 2023)
  _ = @add_claim("WC-2", 15_000)
  largest
}

// Gives Acme the same payroll in each of its years, and claim WC-1, for a mod of 0.86. Returns the
// claim's path.
pub fn Office.enter_one_claim(self) -> Text {
  for year in 2023..=2025 {
    _ = @admin.put("{@acme}/payroll/{year}/8810", payroll_of(2_500_000))
  }

  @add_claim("WC-1", 65_000)
}

pub fn Office.change_plan(self, body: Str) -> Reply { @admin.patch("/plans/{@plan_id}", body) }

pub fn Office.worksheet(self) -> Reply { @admin.get("{@acme}/worksheet") }

pub fn Office.watch(self) -> OpenStream { watch(@admin, @acme) }

pub fn add_key(admin: TestClient, carrier_id: Str) -> Reply {
  admin.post("/carriers/{carrier_id}/keys", `{"label":"nightly","password":"admin password"}`)
}

pub fn script_with(key: Reply) -> TestClient {
  as_user("script").with_header("authorization", "Bearer {key.text_at("key")}")
}

pub fn Office.script(self) -> TestClient { script_with(add_key(@admin, @carrier_id)) }

pub fn revise(script: TestClient, number: Str, dollars: Int) -> Reply {
  script.post(
    "/revisions",
    json.object().put("number", number).put("reported_value", dollars).finish(),
  )
}

pub fn revise_on(script: TestClient, number: Str, dollars: Int, date: Str) -> Reply {
  script.post(
    "/revisions",
    json.object()
      .put("number", number)
      .put("reported_value", dollars)
      .put("valued_on", date)
      .finish(),
  )
}
