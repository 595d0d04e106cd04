import server/scenarios { anonymous }
import ./scenes { hire, with_server }

with scenarios

test "only a merchandiser adds a buyer" {
  with_server(() => {
    buyer = `{"name":"Nordic"}`
    expect anonymous().post("/buyers", buyer).status() == 401
    expect hire("rafi", "supervisor").post("/buyers", buyer).status() == 403
    expect hire("mita", "merchandiser").post("/buyers", buyer).text_at("name") == "Nordic"
  })
}
