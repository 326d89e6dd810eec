// How a plan limits what one claim can do to a mod.
import tasks
import server/scenarios { Reply }
import ./scenes { Office, open_office, revise, sample_plan, with_server }

with scenarios

// The counted primary and excess of a line, or of the totals.
fn counted(sheet: Reply, at: Str) -> Text {
  "{sheet.text_at("{at}.counted_primary")} + {sheet.text_at("{at}.counted_excess")}"
}

fn is_refused_for(reply: Reply, field: Str) -> Bool {
  reply.status() == 400 and reply.text_at("field") == field
}

test "a loss limit caps what a claim counts for, and leaves its reported value" {
  with_server(() => {
    office = open_office()
    _ = office.enter_one_claim()
    script = office.script()
    expect revise(script, "WC-1", 2_000_000).status() == 200
    unlimited = office.worksheet()
    expect unlimited.text_at("mod") == "2.79"
    expect unlimited.json_at("loss_limit") == "null"

    live = office.admin.stream("{office.acme}/worksheet/changes")
    expect live.read_for(2s).size == 1
    expect office.change_plan(`{"loss_limit":200000}`).json_at("loss_limit") == "200000.00"
    expect live.read_for(2s).size == 1
    sheet = office.worksheet()
    expect sheet.json_at("loss_limit") == `"200000.00"`
    expect sheet.text_at("claims.0.primary") == "15000.00"
    expect sheet.text_at("claims.0.excess") == "1985000.00"
    expect sheet.text_at("totals.actual_excess") == "1985000.00"
    expect counted(sheet, "claims.0") == "15000.00 + 185000.00"
    expect counted(sheet, "totals") == "15000.00 + 185000.00"
    expect sheet.text_at("mod") == "0.99"

    expect office.change_plan(`{"loss_limit":"200000.00"}`).status() == 200
    expect live.read_for(2s).is_empty()
    expect revise(script, "WC-1", 3_000_000).status() == 200
    expect live.read_for(2s).size == 1
    live.close()
    expect office.worksheet().text_at("claims.0.reported_value") == "3000000.00"
    expect office.worksheet().text_at("mod") == "0.99"

    expect office.change_plan(`{"name":"Renamed"}`).status() == 200
    expect office.worksheet().text_at("mod") == "0.99"
    expect office.change_plan(`{"loss_limit":null}`).json_at("loss_limit") == "null"
    expect office.worksheet().text_at("mod") == "3.79"
  })
}

test "no change leaves a loss limit below the split point" {
  with_server(() => {
    office = open_office()
    _ = office.enter_one_claim()
    expect is_refused_for(office.change_plan(`{"loss_limit":14999.99}`), "loss_limit")
    expect office.change_plan(`{"loss_limit":15000}`).status() == 200
    before = office.worksheet()
    expect before.text_at("mod") == "0.81"

    expect is_refused_for(office.change_plan(`{"split_point":15000.01}`), "loss_limit")
    expect office.worksheet().body == before.body
    expect office.change_plan(`{"split_point":20000,"loss_limit":20000}`).status() == 200
    expect office.worksheet().text_at("mod") == "0.86"
  })
}

test "a new plan's loss limit is an amount, and at least its split point" {
  with_server(() => {
    Office { admin, plan_id, .. } = open_office()
    expect admin.get("/plans/{plan_id}").json_at("loss_limit") == "null"
    for bad in ["14999.99", "-1", "15000.001", "1000000000000", "true", `""`] {
      body = sample_plan.replace(`"bands"`, "\"loss_limit\":{bad},\"bands\"")
      expect is_refused_for(admin.post("/plans", body), "loss_limit")
    }

    expect admin.get("/plans").int_at("items.size") == 1
    added = admin.post("/plans", sample_plan.replace(`"bands"`, `"loss_limit":15000,"bands"`))
    expect admin.get("/plans/{added.text_at("id")}").json_at("loss_limit") == "15000.00"
  })
}

test "when a new limit and a higher split point overlap, only one is saved" {
  with_server(() => {
    office = open_office()
    changes = [`{"loss_limit":16000}`, `{"split_point":17000}`]
    statuses =
      simulate(only: [], () => tasks.map_index(2, at => office.change_plan(changes[at]).status()))
    expect statuses.sorted() == [200, 400]
  })
}
