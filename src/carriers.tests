import json
import tasks
import server/scenarios { TestClient, kill, start }
import ./scenes { log_in, with_server }

with scenarios

fn add(admin: TestClient, name: Str) -> scenarios.Reply {
  admin.post("/carriers", json.object().put("name", name).finish())
}

test "a carrier can't be entered twice, whatever its case and the spaces around it" {
  with_server(() => {
    admin = log_in("admin")
    for name in ["Mutual", "  Old STATE "] { expect add(admin, name).text_at("name") == name }
    kill()
    start([])
    for name in ["Mutual", " mUTUAL ", "mutual   ", "old state"] {
      refused = add(admin, name)
      expect refused.status() == 409 and refused.text_at("error") == "name_taken"
    }

    expect admin.get("/carriers").int_at("items.size") == 2
    expect admin.get("/carriers").text_at("items.1.name") == "  Old STATE "
  })
}

test "any other spelling is another carrier" {
  with_server(() => {
    admin = log_in("admin")
    for name in [
      "Mutual",
      "Mutual Inc.",
      "Mutual  Inc.",
      "Mutual\t",
      "Mutual\u{a0}",
      "Général",
      "GÉNÉRAL",
    ] {
      expect add(admin, name).status() == 201
    }
  })
}

test "when the same carrier is entered twice at once, it's saved once" {
  with_server(() => {
    admin = log_in("admin")
    names = ["Mutual", "MUTUAL"]
    statuses = simulate(only: [], () => tasks.map_index(2, at => add(admin, names[at]).status()))
    expect statuses.sorted() == [201, 409]
  })
}
