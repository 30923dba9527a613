// Staff accounts. Nobody signs up: admins come from the server's settings, and add the others.
import json { Json }
import settings
import server/account
import server/http { Anyone, Created, NoLimit, Reply, Request, Response, SignedIn }
import server/members
import server/verbs { Verbs }
import ./access { Admin, Role }
import ./paging { Page, Wanted }
import ./state { database }

pub fn add_routes(edit router: http.Router<Text>) {
  router.write("POST /logout", log_out)
  router.read("GET /staff", list)
  router.write("DELETE /staff/:id", remove)

  // These hash a password, so they get a longer time limit.
  router.with(members.slow, group => {
    group.write("POST /login", log_in)
    group.write("POST /password", change_password)
    group.write("POST /staff", add)
  })
}

// Adds the admin whom the settings name, unless that name has been used before.
pub fn add_admin() {
  staff = database.members()

  // The library warns if the name's holder ranks below `role`, so an admin has to get their own.
  role = if settings.text("ADMIN_NAME") is some(name)
      and staff.by_name(name) is some(holder)
      and access.role_at(holder.role) is :admin {
    holder.role
  } else {
    access.new_admin_rank(staff.list().items.map(member => member.role))
  }

  members.add_admin_from_env("ADMIN_NAME", "ADMIN_PASSWORD", database, role)
}

// server/members limits the rate of logins itself.
fn log_in(_: Anyone<NoLimit>, request: Request) -> Response {
  members.log_in_by_name(request, database)
}

fn log_out(caller: SignedIn<Text>, request: Request) -> Response {
  members.log_out(request, caller, database)
}

data NewPassword is Json { old_password: account.Password, new_password: account.Password }

// This ends the caller's sessions, and the reply has a new token.
fn change_password(caller: SignedIn<Text>, request: Request, form: NewPassword) -> Response {
  members.new_password(
    request,
    caller,
    form.old_password,
    form.new_password,
    database,
    (_, member) => member.to_response(),
  )
}

// Admins come only from the settings, where each gets a rank of their own.
table GivenRole | granted: Role {
  analyst       | :analyst
  editor        | :editor
}

data NewPerson is Json { name: Text, password: Text, role: GivenRole }
data Person is Json { id: Text, name: Text, role: Role }

fn add(admin: Admin, request: Request, new: NewPerson) -> Response {
  role = new.role.granted
  password = members.hash_password(new.password, database)
  database.write(request, admin, (_, tx) => {
    member = members.add_account(edit tx, new.name, password, database)
    members.set_role(edit tx, member.id, role.rank, members.as_staff(admin), database)
    Created(Person { id: member.id, name: member.name, role }).respond()
  })
}

fn list(_: Admin, wanted: Wanted) -> Page<Person> {
  page = database.members().list(wanted.from, wanted.limit)
  items = page.items.map(member => Person {
    id: member.id,
    name: member.name,
    role: access.role_at(member.role),
  })

  Page { items, next: page.next }
}

fn remove(admin: Admin, request: Request, id: Str) -> Response {
  database.write(request, admin, (_, tx) => {
    members.remove_account(edit tx, id, members.as_staff(admin), database)
    http.empty(204)
  })
}
