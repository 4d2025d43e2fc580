// The accounts of the insurer's staff. Nobody can sign themselves up.
import json { Json }
import server/account
import server/http { Created, Reply, Anyone, NoLimit, Request, Response, SignedIn }
import server/members
import server/verbs { Verbs }
import ./access { Admin }
import ./state { database }

pub fn add_routes(edit router: http.Router<Text>) {
  router.write("POST /logout", log_out)
  router.read("GET /actuaries", list_actuaries)
  router.write("DELETE /actuaries/:id", disable_actuary)

  // These hash a password, so they get a longer time limit.
  router.with(members.slow, group => {
    group.write("POST /login", log_in)
    group.write("POST /password", change_password)
    group.write("POST /actuaries", add_actuary)
  })
}

// Adds the admin whom the environment names, if they're new. The earlier admins are disabled in the
// same change, so no crash can leave both or neither.
pub fn replace_admin_from_env() {
  members.add_admin_from_env_with(
    "ADMIN_NAME",
    "ADMIN_PASSWORD",
    database,
    role: access.admin_role,
    (draft, added) => {
      for member in draft.tx.members.list().items {
        if member.role == access.admin_role and member.id != added.id and not member.disabled {
          members.disable(edit draft.tx, member.id, members.allowed_by_app(), database)
        }
      }
    },
  )
}

// server/members limits guesses itself.
fn log_in(_: Anyone<NoLimit>, request: Request) -> Response {
  members.log_in_by_name(request, database)
}

fn log_out(caller: SignedIn<Text>, request: Request) -> Response {
  members.log_out(request, caller, database)
}

fn change_password(caller: SignedIn<Text>, request: Request) -> Response {
  current = account.password_in(request, "password")
  new = account.password_in(request, "new_password")
  members.new_password(request, caller, current, new, database, (_, _) => http.json(200, "\{}"))
}

data NewActuary is Json { name: Text, password: Text }
data ActuaryView is Json { id: Text, name: Text, disabled: Bool = false }
data Actuaries is Json { actuaries: List<ActuaryView> }

fn add_actuary(admin: Admin, request: Request, new: NewActuary) -> Response {
  password = members.hash_password(new.password, database)
  database.write(request, admin, (_, tx) => {
    member = members.add_account(edit tx, new.name, password, database)
    members.set_role(edit tx, member.id, access.actuary_role, members.as_staff(admin), database)
    Created(ActuaryView { id: member.id, name: member.name }).respond()
  })
}

fn list_actuaries(_: Admin) -> Actuaries {
  found = database.members().list().items.filter(member => member.role == access.actuary_role)
  Actuaries {
    actuaries: found.map(it => ActuaryView { id: it.id, name: it.name, disabled: it.disabled }),
  }
}

// The account is kept, since the tables that they published name it.
fn disable_actuary(admin: Admin, request: Request, id: Str) -> Response {
  database.write(request, admin, (_, tx) => {
    members.disable(edit tx, id, members.as_staff(admin), database)
    http.empty(204)
  })
}
