// The factory's people. Nobody signs up by themselves: the admin adds them and gives them a role.
import error
import json { Json }
import server/account { Password }
import server/http { Anyone, Created, NoLimit, Reply, Request, Response, SignedIn }
import server/members { Member }
import server/verbs { Verbs }
import ./access { Admin, Role }
import ./state { database }

pub fn add_routes(edit router: http.Router<Text>) {
  router.write("POST /logout", log_out)
  router.read("GET /people", list_people)

  // These hash a password, so they get a longer time limit.
  router.with(members.slow, group => {
    group.write("POST /login", log_in)
    group.write("PUT /me/password", change_password)
    group.write("POST /people", add_person)
    group.write("PATCH /people/:id", change_person)
  })
}

// server/members limits wrong guesses itself.
fn log_in(_: Anyone<NoLimit>, request: Request) -> Response {
  login = members.login_in(request, "name")
  members.log_in(request, login, database, (_, member) => http.json_of(200, Person.of(member)))
}

fn log_out(caller: SignedIn<Text>, request: Request) -> Response {
  members.log_out(request, caller, database)
}

data Person is Json { id: Text, name: Text, role: Role, disabled: Bool }

fn Person.of(member: Member) -> Person {
  Person {
    id: member.id,
    name: member.name,
    role: Role.of_rank(member.role),
    disabled: member.disabled,
  }
}

data PasswordChange is Json { old_password: Password, new_password: Password }

fn change_password(caller: SignedIn<Text>, request: Request, form: PasswordChange) -> Response {
  members.new_password(
    request,
    caller,
    form.old_password,
    form.new_password,
    database,
    (_, member) => { http.json_of(200, Person.of(member)) },
  )
}

data People is Json { people: List<Person> }

fn list_people(_: Admin) -> People {
  People { people: database.members().list().items.map(member => Person.of(member)) }
}

data NewPerson is Json { name: Text, password: Text, role: Role }

fn add_person(admin: Admin, request: Request, form: NewPerson) -> Response {
  hash = members.hash_password(form.password, database)
  database.write(request, admin, (_, tx) => {
    member = members.add_account(edit tx, form.name, hash, database)
    members.set_role(edit tx, member.id, form.role.rank, members.as_staff(admin), database)
    Created(Person { id: member.id, name: member.name, role: form.role, disabled: false }).respond()
  })
}

data PersonChange is Json { role: Role?, disabled: Bool?, password: Text? }

fn change_person(admin: Admin, request: Request, id: Str, change: PersonChange) -> Response {
  new_hash = change.password.map(password => members.hash_password(password, database))
  database.write(request, admin, (_, tx) => {
    permission = members.as_staff(admin)
    if new_hash is some(hash) {
      members.set_password(edit tx, id, hash, permission, database)
    }

    match change.disabled {
      some(true) => members.disable(edit tx, id, permission, database)
      some(false) => members.enable(edit tx, id, permission, database)
      none => {}
    }

    // This comes last, since the new role may be the caller's own, and nobody can change an equal.
    if change.role is some(role) {
      members.set_role(edit tx, id, role.rank, permission, database)
    }

    http.json_of(200, Person.of(error.found(tx.members.get(id))))
  })
}
