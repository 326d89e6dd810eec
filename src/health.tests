import server/scenarios { anonymous, becomes_true, consistently, set_disk_fault, wait }
import ./scenes { claim_of, open_office, with_server }

with scenarios

fn is_ok() -> Bool {
  reply = anonymous().get("/healthz")
  expect reply.status() == 503 or (reply.status() == 200 and reply.body == "ok")
  reply.status() == 200
}

test "/healthz fails while a revision can't be saved, and recovers by itself" {
  with_server(() => {
    office = open_office()
    _ = office.enter_one_claim()
    script = office.script()
    expect is_ok()

    set_disk_fault(:full)
    expect scenes.revise(script, "WC-1", 265_000).status() == 507
    wait(1s)
    expect consistently(30s, () => not is_ok())
    expect office.worksheet().text_at("mod") == "0.86"

    set_disk_fault(:ok)
    expect becomes_true(1m, is_ok)
    expect scenes.revise(script, "WC-1", 265_000).status() == 200
    expect office.worksheet().text_at("mod") == "1.06"
  })
}

test "a request that's refused for its own fault leaves /healthz ok" {
  with_server(() => {
    office = open_office()
    _ = office.enter_one_claim()
    script = office.script()
    expect scenes.revise(script, "WC-1", -1).status() == 400
    expect scenes.revise(anonymous(), "WC-1", 1).status() == 401
    expect scenes.revise(script, "WC-9", 1).status() == 404
    expect office.admin.post("{office.acme}/claims", claim_of(office.carrier_id, "WC-1", 1))
        .status()
      == 409
    expect consistently(5s, is_ok)
  })
}
