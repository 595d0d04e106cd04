// These tests run the real server on a simulated network, disk and clock.
import server/scenarios { anonymous, as_user }

test "only someone who is signed in adds a buyer" with scenarios {
  scenarios.run(main, () => {
    login = anonymous().post("/join", "name=mita&password=mita+password", :form)
    buyer = `{"name":"Nordic"}`
    expect as_user("mita").with_login(login).post("/buyers", buyer).text_at("name") == "Nordic"
    expect anonymous().post("/buyers", buyer).status() == 401
  })
}
