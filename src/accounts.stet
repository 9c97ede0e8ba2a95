// Logging in and out, and the accounts of the shop's staff. Nobody can sign themselves up.
import json { Json }
import server/account
import server/http { Anyone, NoLimit, Request, Response, SignedIn }
import server/members
import server/verbs { Verbs }
import ./access { Admin, Role }
import ./state { database }

pub fn add_routes(edit router: http.Router<Text>) {
  router.write("POST /logout", log_out)
  router.read("GET /staff", list)
  router.write("DELETE /staff/:id", remove)

  // These hash a password, so they get a longer time limit.
  router.with(members.slow, group => {
    group.write("POST /login", log_in)
    group.write("POST /password", change_password)
    group.write("POST /staff", add)
  })
}

// server/members limits the rate of logins itself.
fn log_in(_: Anyone<NoLimit>, request: Request) -> Response {
  members.log_in_by_name(request, database)
}

fn log_out(caller: SignedIn<Text>, request: Request) -> Response {
  members.log_out(request, caller, database)
}

data PasswordChange is Json { old_password: account.Password, new_password: account.Password }

fn change_password(caller: SignedIn<Text>, request: Request, sent: PasswordChange) -> Response {
  members.new_password(
    request,
    caller,
    sent.old_password,
    sent.new_password,
    database,
    (_, member) => http.json_of(200, person(member)),
  )
}

data Person is Json { id: Text, name: Text, role: Role }
data People is Json { staff: List<Person> }

fn person(member: members.Member) -> Person {
  role = Role.all.last_where(role => role.rank <= member.role) else panic("no rank is below 0")
  Person { id: member.id, name: member.name, role }
}

fn list(_: Admin) -> People {
  People { staff: database.members().list().items.map(person) }
}

// Nobody could remove an owner, so only `ADMIN_NAME` makes one.
type StaffRole = Role where it is not :owner, "must be merchandiser, manager or admin"

data NewPerson is Json { name: Text, password: Text, role: StaffRole }

fn add(admin: Admin, request: Request, new: NewPerson) -> Response {
  password = members.hash_password(new.password, database)
  database.write(request, admin, (_, tx) => {
    member = members.add_account(edit tx, new.name, password, database)
    members.set_role(edit tx, member.id, new.role.rank, members.as_staff(admin), database)
    http.json_of(201, Person { id: member.id, name: member.name, role: new.role })
  })
}

fn remove(admin: Admin, request: Request, id: Str) -> Response {
  database.write(request, admin, (_, tx) => {
    members.remove_account(edit tx, id, members.as_staff(admin), database)
    http.empty(204)
  })
}
