import server/scenarios { TestClient, anonymous, start }
import ./main
import ./scenes { sample_plan, with_server }

with scenarios

test "only the admin adds and removes raters" {
  with_server(() => {
    admin = scenes.log_in("admin")
    ann_id = scenes.add_rater(admin, "ann")
    ann = scenes.log_in("ann")
    bo = `{"name":"bo","password":"bo's password"}`
    expect anonymous().post("/raters", bo).status() == 401
    expect ann.post("/raters", bo).status() == 403
    expect ann.delete("/raters/{ann_id}").status() == 403
    expect admin.get("/raters").int_at("items.size") == 2

    expect ann.post("/plans", sample_plan).status() == 201
    expect admin.delete("/raters/{ann_id}").status() == 204
    expect ann.post("/plans", sample_plan).status() == 401
  })
}

test "the admin can't remove themselves" {
  with_server(() => {
    admin = scenes.log_in("admin")
    expect admin.delete("/raters/{admin.get("/raters").text_at("items.0.id")}").status() == 403
  })
}

// Restarts the server with this admin's settings, and logs them in.
fn start_with_admin(name: Str, role: Int) -> TestClient {
  start(["ADMIN_NAME={name}", "ADMIN_PASSWORD={name} password", "ADMIN_ROLE={role}"])
  scenes.log_in(name)
}

fn path_of(admin: TestClient, at: Int) -> Text {
  "/raters/{admin.get("/raters").text_at("items.{at}.id")}"
}

test "a higher admin removes the first for good, and the keys that they made still work" {
  with_server(() => {
    office = scenes.open_office()
    _ = office.enter_one_claim()
    (first, script) = (office.admin, office.script())
    chief = start_with_admin("chief", 2)
    expect first.delete(path_of(chief, 1)).status() == 403
    expect chief.delete(path_of(chief, 0)).status() == 204
    for has_first_settings in [false, true] {
      if has_first_settings {
        start(["ADMIN_NAME=admin", "ADMIN_PASSWORD=admin password", "ADMIN_ROLE=1"])
      }

      expect first.get("/employers").status() == 401
      expect anonymous().post("/login", `{"name":"admin","password":"admin password"}`).status()
        == 401
      expect scenes.revise(script, "WC-1", 5_000).status() == 200
    }

    keys = "/carriers/{office.carrier_id}/keys"
    expect chief.delete("{keys}/{chief.get(keys).text_at("items.0.id")}").status() == 204
    expect scenes.revise(script, "WC-1", 6_000).status() == 401
  })
}

test "an admin can't remove one of the same role, or themselves" {
  role = each(2, 100)
  with_server(() => {
    chief = start_with_admin("chief", role)
    _ = start_with_admin("deputy", role)
    expect chief.get("/raters").int_at("items.2.role") == role
    for at in [1, 2] { expect chief.delete(path_of(chief, at)).status() == 403 }
  })
}

test "ADMIN_ROLE changes no existing account" {
  with_server(() => {
    _ = scenes.add_rater(scenes.log_in("admin"), "ann")
    _ = start_with_admin("ann", 5)
    raters = start_with_admin("admin", 5).get("/raters")
    expect raters.int_at("items.size") == 2
    expect raters.int_at("items.0.role") == 1 and raters.int_at("items.1.role") == 0
  })
}

// A scene takes an empty value for unset, so test/admins.py tries that one.
test "any other ADMIN_ROLE stops the service, and is named" {
  role = each("0", "101", "two", "-1", "1.5")
  scenarios.run(
    main.main,
    autostart: false,
    settings: ["ADMIN_NAME=admin", "ADMIN_PASSWORD=admin password", "ADMIN_ROLE={role}"],
    () => {
      result = scenarios.run_command("")
      expect result.exit_code == 2 and result.stderr.contains("ADMIN_ROLE")
    },
  )
}

test "logging out ends that session, and no other session or key" {
  with_server(() => {
    office = scenes.open_office()
    _ = office.enter_one_claim()
    (script, second) = (office.script(), scenes.log_in("admin"))
    expect office.admin.post("/logout", "").status() == 204
    expect office.worksheet().status() == 401
    expect second.get("{office.acme}/worksheet").text_at("mod") == "0.86"
    expect scenes.revise(script, "WC-1", 265_000).status() == 200
  })
}

test "a rater can replace the password that the admin chose" {
  with_server(() => {
    _ = scenes.add_rater(scenes.log_in("admin"), "ann")
    change = `{"password":"ann password","new_password":"only ann knows"}`
    expect scenes.log_in("ann").post("/password", change).status() == 200
    expect anonymous().post("/login", `{"name":"ann","password":"ann password"}`).status() == 401
    expect anonymous().post("/login", `{"name":"ann","password":"only ann knows"}`).status() == 200
  })
}
