import server/scenarios {
  DiskFault, Reply, TestClient, anonymous, becomes_true, consistently, set_disk_fault, wait,
}
import ./scenes { claim_of, Office, open_office, with_server }

with scenarios

fn is_ok() -> Bool {
  reply = anonymous().get("/healthz")
  expect reply.status() == 503 or (reply.status() == 200 and reply.body == "ok")
  reply.status() == 200
}

test "/healthz fails while a revision can't be saved, and recovers by itself" {
  with_server(() => {
    office = open_office()
    _ = office.enter_one_claim()
    script = office.script()
    expect is_ok()

    set_disk_fault(:full)
    expect scenes.revise(script, "WC-1", 265_000).status() == 507
    wait(1s)
    expect consistently(30s, () => not is_ok())
    expect office.worksheet().text_at("mod") == "0.86"

    set_disk_fault(:ok)
    expect becomes_true(1m, is_ok)
    expect scenes.revise(script, "WC-1", 265_000).status() == 200
    expect office.worksheet().text_at("mod") == "1.06"
  })
}

test "a request that's refused for its own fault leaves /healthz ok" {
  with_server(() => {
    office = open_office()
    _ = office.enter_one_claim()
    script = office.script()
    expect scenes.revise(script, "WC-1", -1).status() == 400
    expect scenes.revise(anonymous(), "WC-1", 1).status() == 401
    expect scenes.revise(script, "WC-9", 1).status() == 404
    expect office.admin.post("{office.acme}/claims", claim_of(office.carrier_id, "WC-1", 1))
        .status()
      == 409
    expect consistently(5s, is_ok)
  })
}

// Changes reach the store in different ways, as some are made by the library's own code.
type Change = revision | claim | payroll | plan | carrier | key | rater | password | login | logout

fn send(change: Change, office: Office, script: TestClient) -> Reply {
  Office { admin, carrier_id, acme, .. } = office
  match change {
    :revision => scenes.revise(script, "WC-1", 265_000)
    :claim => admin.post("{acme}/claims", claim_of(carrier_id, "WC-2", 1))
    :payroll => admin.delete("{acme}/payroll/2024/8810")
    :plan => office.change_plan(`{"split_point":5000}`)
    :carrier => scenes.rename_carrier(admin, carrier_id, "Mutual West")
    :key => scenes.add_key(admin, carrier_id)
    :rater => admin.post("/raters", `{"name":"ann","password":"ann password"}`)
    :password =>
      admin.post("/password", `{"password":"admin password","new_password":"another password"}`)
    :login => anonymous().post("/login", `{"name":"admin","password":"admin password"}`)
    :logout => admin.post("/logout", "")
  }
}

test "whichever change can't be saved, /healthz fails for as long as the disk does" {
  (change, fault) = (each(Change.all), each(DiskFault.full, DiskFault.error))
  with_server(() => {
    office = open_office()
    _ = office.enter_one_claim()
    script = office.script()
    set_disk_fault(fault)
    expect send(change, office, script).status() == if fault is :full { 507 } else { 503 }
    for pause in [1s, 29s, 5m] {
      wait(pause)
      expect not is_ok()
      expect office.worksheet().text_at("mod") == "0.86"
    }

    set_disk_fault(:ok)
    wait(59s)
    expect is_ok()
    expect office.worksheet().text_at("mod") == "0.86"
    expect send(change, office, script).status() < 300
  })
}

test "a doubt asks for one trial at once, and doesn't fail the check by itself" {
  var status = SaveStatus()
  now = Clock.monotonic()
  expect not status.start_trial(now)
  status.note_doubt()
  expect status.works() and status.start_trial(now)
  expect not status.start_trial(now)
}

test "a trial ends only a refusal that's 30 seconds old" {
  var status = SaveStatus()
  now = Clock.monotonic()
  status.note_refusal(now)
  status.note_doubt()
  expect not status.start_trial(now + 29s)
  expect status.start_trial(now + 30s)

  status.note_refusal(now + 31s)
  status.note_success(now + 30s)
  expect not status.works()
  expect status.start_trial(now + 61s)
  status.note_success(now + 61s)
  expect status.works()
}
