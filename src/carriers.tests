import json
import tasks
import server/scenarios { TestClient, anonymous, kill, start }
import ./scenes {
  add_carrier, add_key, expect_conflict, expect_refusal, log_in, Office, post_carrier,
  rename_carrier, script_with, with_server,
}

with scenarios

test "a carrier can't be entered twice, whatever its case and the spaces around it" {
  with_server(() => {
    admin = log_in("admin")
    for name in ["Mutual", "  Old STATE "] {
      expect post_carrier(admin, name).text_at("name") == name
    }

    kill()
    start([])
    for name in ["Mutual", " mUTUAL ", "mutual   ", "old state"] {
      expect_conflict(post_carrier(admin, name), "name_taken")
    }

    expect admin.get("/carriers").int_at("items.size") == 2
    expect admin.get("/carriers").text_at("items.1.name") == "  Old STATE "
  })
}

test "any other spelling is another carrier" {
  with_server(() => {
    admin = log_in("admin")
    for name in [
      "Mutual",
      "Mutual Inc.",
      "Mutual  Inc.",
      "Mutual\t",
      "Mutual\u{a0}",
      "Général",
      "GÉNÉRAL",
    ] {
      expect post_carrier(admin, name).status() == 201
    }
  })
}

test "when the same carrier is entered twice at once, it's saved once" {
  with_server(() => {
    admin = log_in("admin")
    names = ["Mutual", "MUTUAL"]
    statuses =
      simulate(only: [], () => tasks.map_index(2, at => post_carrier(admin, names[at]).status()))
    expect statuses.sorted() == [201, 409]
  })
}

// Two carriers' ids, and a script with each one's key.
data Carriers {
  admin: TestClient,
  mutual: Text,
  harbor: Text,
  mutual_script: TestClient,
  harbor_script: TestClient,
}

fn with_carriers(scene: fn(Carriers)) {
  with_server(() => {
    admin = log_in("admin")
    (mutual, harbor) = (add_carrier(admin, "Mutual"), add_carrier(admin, "Harbor"))
    scene(Carriers {
      admin,
      mutual,
      harbor,
      mutual_script: script_with(add_key(admin, mutual)),
      harbor_script: script_with(add_key(admin, harbor)),
    })
  })
}

fn names(admin: TestClient) -> List<Text> {
  listed = admin.get("/carriers")
  List.filled_by(listed.int_at("items.size"), at => listed.text_at("items.{at}.name"))
}

test "a renamed carrier keeps its id, its place and its keys" {
  with_carriers(carriers => {
    Carriers { admin, mutual, .. } = carriers
    keys = admin.get("/carriers/{mutual}/keys").json_at("items")
    renamed = rename_carrier(admin, mutual, "Summit Mutual")
    expect renamed.status() == 200
    expect renamed.body == json.object().put("id", mutual).put("name", "Summit Mutual").finish()
    expect names(admin) == ["Summit Mutual", "Harbor"]

    kill()
    start([])
    expect names(admin) == ["Summit Mutual", "Harbor"]
    expect admin.get("/carriers").text_at("items.0.id") == mutual
    expect admin.get("/carriers/{mutual}/keys").json_at("items") == keys
  })
}

test "a carrier can't take another's name, but can respell its own" {
  with_carriers(carriers => {
    Carriers { admin, mutual, .. } = carriers
    expect_conflict(rename_carrier(admin, mutual, " HARBOR "), "name_taken")
    expect names(admin) == ["Mutual", "Harbor"]
    for body in [`{"name":"MUTUAL "}`, `{"name":"MUTUAL "}`, "\{}"] {
      reply = admin.patch("/carriers/{mutual}", body)
      expect reply.status() == 200 and reply.text_at("name") == "MUTUAL "
      expect names(admin) == ["MUTUAL ", "Harbor"]
    }
  })
}

test "a rename takes the new name, and frees the old one" {
  with_carriers(carriers => {
    Carriers { admin, mutual, harbor, .. } = carriers
    expect rename_carrier(admin, mutual, "Summit").status() == 200
    expect post_carrier(admin, "summit").status() == 409
    expect rename_carrier(admin, harbor, "Mutual").status() == 200
    expect rename_carrier(admin, mutual, "Mutual").status() == 409
    expect post_carrier(admin, "Harbor").status() == 201
    expect names(admin) == ["Summit", "Mutual", "Harbor"]
  })
}

test "only an admin can rename a carrier, and only to a good name" {
  with_carriers(carriers => {
    Carriers { admin, mutual, mutual_script, .. } = carriers
    path = "/carriers/{mutual}"
    for name in [`""`, `"   "`, json.quote("a".repeat(201)), "null", "7"] {
      expect_refusal(admin.patch(path, "\{\"name\":{name}}"), "name")
    }

    with_id = json.object().put("name", "Summit").put("id", mutual).finish()
    expect admin.patch(path, with_id).status() == 400
    expect admin.patch(path, `{"id":null}`).status() == 400
    expect rename_carrier(admin, "unknown", "Summit").status() == 404
    _ = scenes.add_rater(admin, "ann")
    expect rename_carrier(log_in("ann"), mutual, "Summit").status() == 403
    expect rename_carrier(mutual_script, mutual, "Summit").status() == 401
    expect rename_carrier(anonymous(), mutual, "Summit").status() == 401
    expect names(admin) == ["Mutual", "Harbor"]
    expect rename_carrier(admin, mutual, "a".repeat(200)).status() == 200
  })
}

test "a key that was made before a rename still revises that carrier's claims, and no others" {
  with_carriers(carriers => {
    Carriers { admin, mutual, mutual_script, harbor_script, .. } = carriers
    expect rename_carrier(admin, mutual, "Summit").status() == 200
    plan_id = scenes.add_plan(admin)
    acme = scenes.add_employer(admin, "Acme", plan_id)
    office = Office { admin, plan_id, carrier_id: mutual, acme }
    _ = office.enter_one_claim()
    expect scenes.revise(mutual_script, "WC-1", 265_000).status() == 200
    expect scenes.revise(harbor_script, "WC-1", 1).status() == 404
    expect office.worksheet().text_at("mod") == "1.06"
  })
}

test "when two carriers are renamed to one name at once, one of them gets it" {
  with_carriers(carriers => {
    Carriers { admin, mutual, harbor, .. } = carriers
    ids = [mutual, harbor]
    statuses = simulate(only: [], () => {
      tasks.map_index(2, at => rename_carrier(admin, ids[at], "Summit").status())
    })

    expect statuses.sorted() == [200, 409]
    expect names(admin)
      == if statuses[0] == 200 { ["Summit", "Harbor"] } else { ["Mutual", "Summit"] }
  })
}

test "when a carrier is renamed as another is added under that name, one of them gets it" {
  with_server(() => {
    Office { admin, carrier_id, .. } = scenes.open_office()
    statuses = simulate(only: [], () => tasks.map_index(2, task => match task {
      0 => rename_carrier(admin, carrier_id, "Summit").status()
      else => post_carrier(admin, "SUMMIT").status()
    }))

    expect (statuses, names(admin))
      == if statuses[0] == 200 {
        ([200, 409], ["Summit"])
      } else {
        ([409, 201], ["Mutual", "SUMMIT"])
      }
  })
}

test "whatever fails or overlaps, an acknowledged rename is kept and the worksheet shows it" {
  with_server(() => {
    office = scenes.open_office()
    Office { admin, carrier_id, .. } = office
    _ = office.add_claim("WC-1", 100)
    script = office.script()
    _ = office.worksheet()

    // Each reads the worksheet after its own change, so one may fill the cache during the other's.
    saved = simulate(() => tasks.map_index(2, task => {
      (reply, field, value) = match task {
        0 => (rename_carrier(admin, carrier_id, "Summit"), "carrier", "Summit")
        else => (scenes.revise(script, "WC-1", 200), "reported_value", "200.00")
      }

      sheet = office.worksheet()
      is_saved = reply.end is :status(200)
      if is_saved and sheet.end is :status(200) {
        expect sheet.text_at("claims.0.{field}") == value
      }

      is_saved
    }))

    sheet = office.worksheet()
    expect names(admin) == [sheet.text_at("claims.0.carrier")]
    if saved[0] { expect names(admin) == ["Summit"] }
    if saved[1] { expect sheet.text_at("claims.0.reported_value") == "200.00" }
  })
}
