import server/scenarios { TestClient, anonymous, start }
import ./scenes { hire, post_person, signed_in, try_login, with_server }

with scenarios

test "only the admin adds and lists people" {
  with_server(() => {
    mita = hire("mita", "merchandiser")
    expect post_person(mita, "rafi", "supervisor").status() == 403
    expect post_person(anonymous(), "rafi", "supervisor").status() == 401
    expect post_person(signed_in("boss"), "Mita", "supervisor").status() == 409
    expect mita.get("/people").status() == 403
    expect signed_in("boss").get("/people").text_at("people.1.role") == "merchandiser"
  })
}

test "the admin changes a role, shuts someone out and lets them back in" {
  with_server(() => {
    boss = signed_in("boss")
    path = "/people/{post_person(boss, "mita", "merchandiser").text_at("id")}"
    mita = signed_in("mita")
    expect boss.patch(path, `{"role":"supervisor"}`).text_at("role") == "supervisor"
    expect mita.post("/buyers", `{}`).status() == 403

    expect boss.patch(path, `{"disabled":true}`).status() == 200
    expect mita.post("/logout", "").status() == 401
    expect try_login("mita", "mita password").status() == 403

    expect boss.patch(path, `{"disabled":false,"password":"a fresh start"}`).status() == 200
    expect try_login("mita", "a fresh start").text_at("role") == "supervisor"
    expect boss.patch("/people/nobody", `{}`).status() == 404
  })
}

fn add_admin(name: Str) -> Text {
  "/people/{post_person(signed_in("boss"), name, "admin").text_at("id")}"
}

fn path_of(name: Str) -> Text { "/people/{try_login(name, "{name} password").text_at("id")}" }

fn expect_outranked(by: TestClient, path: Str) {
  for change in [
    `{"disabled":true}`,
    `{"disabled":false}`,
    `{"role":"supervisor"}`,
    `{"role":"admin"}`,
    `{"password":"taken over now"}`,
  ] {
    refused = by.patch(path, change)
    expect refused.status() == 403 and refused.text_at("error") == "outranked"
  }
}

test "only the account from ADMIN_NAME changes admins, and nobody changes it" {
  with_server(() => {
    (first, second) = (add_admin("anis"), add_admin("bina"))
    (boss, anis, bina) = (signed_in("boss"), signed_in("anis"), signed_in("bina"))
    for path in [first, second, path_of("boss")] { expect_outranked(anis, path) }
    expect_outranked(boss, path_of("boss"))

    expect boss.patch(first, `{"disabled":true}`).status() == 200
    expect anis.get("/buyers").status() == 401

    demoted = boss.patch(second, `{"role":"supervisor"}`)
    expect demoted.status() == 200 and demoted.text_at("role") == "supervisor"
    expect bina.get("/people").status() == 403

    expect boss.patch(first, `{"disabled":false,"password":"a fresh start"}`).status() == 200
    expect try_login("anis", "anis password").status() == 401
    expect try_login("anis", "a fresh start").text_at("role") == "admin"
  })
}

test "the account from ADMIN_NAME shows as an admin, and can't give its rank to another" {
  with_server(() => {
    (boss, other) = (signed_in("boss"), add_admin("anis"))
    expect try_login("boss", "boss password").text_at("role") == "admin"
    expect boss.get("/people").text_at("people.0.role") == "admin"

    mita = hire("mita", "merchandiser")
    expect boss.patch(path_of("mita"), `{"role":"admin"}`).status() == 200
    expect_outranked(mita, other)
  })
}

test "a new ADMIN_NAME outranks the saved admins, and a name that's in use gains nothing" {
  with_server(() => {
    (first, second) = (add_admin("anis"), add_admin("bina"))
    start(["ADMIN_NAME=anis", "ADMIN_PASSWORD=anis password"])
    expect_outranked(signed_in("anis"), second)

    start(["ADMIN_NAME=heir", "ADMIN_PASSWORD=heir password"])
    expect signed_in("heir").patch(first, `{"disabled":true}`).status() == 200
    expect_outranked(signed_in("heir"), path_of("boss"))
    expect_outranked(signed_in("boss"), path_of("heir"))
  })
}

test "people change their own passwords" {
  with_server(() => {
    change = `{"old_password":"rafi password","new_password":"only mine now"}`
    expect hire("rafi", "supervisor").put("/me/password", change).status() == 200
    expect try_login("rafi", "rafi password").status() == 401
    expect try_login("rafi", "only mine now").status() == 200
  })
}
