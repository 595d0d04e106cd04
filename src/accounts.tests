import server/scenarios { anonymous }
import ./scenes { hire, post_person, signed_in, try_login, with_server }

with scenarios

test "only the admin adds and lists people" {
  with_server(() => {
    mita = hire("mita", "merchandiser")
    expect post_person(mita, "rafi", "supervisor").status() == 403
    expect post_person(anonymous(), "rafi", "supervisor").status() == 401
    expect post_person(signed_in("boss"), "Mita", "supervisor").status() == 409
    expect mita.get("/people").status() == 403
    expect signed_in("boss").get("/people").text_at("people.1.role") == "merchandiser"
  })
}

test "the admin changes a role, shuts someone out and lets them back in" {
  with_server(() => {
    boss = signed_in("boss")
    path = "/people/{post_person(boss, "mita", "merchandiser").text_at("id")}"
    mita = signed_in("mita")
    expect boss.patch(path, `{"role":"supervisor"}`).text_at("role") == "supervisor"
    expect mita.post("/buyers", `{}`).status() == 403

    expect boss.patch(path, `{"disabled":true}`).status() == 200
    expect mita.post("/logout", "").status() == 401
    expect try_login("mita", "mita password").status() == 403

    expect boss.patch(path, `{"disabled":false,"password":"a fresh start"}`).status() == 200
    expect try_login("mita", "a fresh start").text_at("role") == "supervisor"
    expect boss.patch("/people/nobody", `{}`).status() == 404
  })
}

test "people change their own passwords" {
  with_server(() => {
    change = `{"old_password":"rafi password","new_password":"only mine now"}`
    expect hire("rafi", "supervisor").put("/me/password", change).status() == 200
    expect try_login("rafi", "rafi password").status() == 401
    expect try_login("rafi", "only mine now").status() == 200
  })
}
