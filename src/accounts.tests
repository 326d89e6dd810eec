import server/scenarios { anonymous }
import ./scenes { sample_plan, with_server }

with scenarios

test "only the admin adds and removes raters" {
  with_server(() => {
    admin = scenes.log_in("admin")
    ann_id = scenes.add_rater(admin, "ann")
    ann = scenes.log_in("ann")
    bo = `{"name":"bo","password":"bo's password"}`
    expect anonymous().post("/raters", bo).status() == 401
    expect ann.post("/raters", bo).status() == 403
    expect ann.delete("/raters/{ann_id}").status() == 403
    expect admin.get("/raters").int_at("items.size") == 2

    expect ann.post("/plans", sample_plan).status() == 201
    expect admin.delete("/raters/{ann_id}").status() == 204
    expect ann.post("/plans", sample_plan).status() == 401
  })
}

test "the admin can't remove themselves" {
  with_server(() => {
    admin = scenes.log_in("admin")
    expect admin.delete("/raters/{admin.get("/raters").text_at("items.0.id")}").status() == 403
  })
}

test "a rater can replace the password that the admin chose" {
  with_server(() => {
    _ = scenes.add_rater(scenes.log_in("admin"), "ann")
    change = `{"password":"ann password","new_password":"only ann knows"}`
    expect scenes.log_in("ann").post("/password", change).status() == 200
    expect anonymous().post("/login", `{"name":"ann","password":"ann password"}`).status() == 401
    expect anonymous().post("/login", `{"name":"ann","password":"only ann knows"}`).status() == 200
  })
}

test "a rater is listed just as they're shown when they're added" {
  with_server(() => {
    admin = scenes.log_in("admin")
    added = admin.post("/raters", `{"name":"ann","password":"ann password"}`)
    expect admin.get("/raters").json_at("items.1") == added.body
  })
}
