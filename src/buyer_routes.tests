import server/scenarios { anonymous, kill, start }
import ./samples { buyer_json, nordic_scheme }
import ./scenes { hire, with_server }

with scenarios

test "only a merchandiser adds a buyer" {
  with_server(() => {
    buyer = buyer_json("Nordic")
    expect anonymous().post("/buyers", buyer).status() == 401
    expect hire("rafi", "supervisor").post("/buyers", buyer).status() == 403
    expect hire("mita", "merchandiser").post("/buyers", buyer).text_at("name") == "Nordic"
  })
}

test "a changed scheme outlasts a crash, and a bad one is refused with its field" {
  with_server(() => {
    mita = hire("mita", "merchandiser")
    path = "/buyers/{mita.post("/buyers", buyer_json("Nordic")).text_at("id")}"
    expect mita.put(path, buyer_json("Nordic", nordic_scheme.replace("6000", "5000"))).status()
      == 200

    refused = mita.put(path, buyer_json("Nordic", nordic_scheme.replace("true", "false")))
    expect refused.status() == 400 and refused.text_at("field") == "scheme.rules[0].ratio[1].of"
    expect mita.put("/buyers/nobody", buyer_json("Other")).status() == 404

    kill()
    start([])
    expect mita.get(path).int_at("scheme.max_gross_grams") == 5000
  })
}

test "buyers have their own names, and are listed by them" {
  with_server(() => {
    mita = hire("mita", "merchandiser")
    for name in ["Nordic", "Alpine"] {
      expect mita.post("/buyers", buyer_json(name)).status() == 201
    }

    expect mita.post("/buyers", buyer_json("NORDIC")).text_at("error") == "taken"

    first = mita.get("/buyers?limit=1")
    expect first.text_at("items.0.name") == "Alpine"
    expect mita.get("/buyers?from={first.text_at("next")}").text_at("items.0.name") == "Nordic"
  })
}
