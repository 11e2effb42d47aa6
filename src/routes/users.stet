// The accounts of the people who use the service.
import error
import json { Json }
import server/account
import server/http { Anyone, Created, NoLimit, Reply, Request, Response, SignedIn, Staff }
import server/members
import server/verbs { Verbs }
import ../admins
import ../roles { Role }
import ../state { database }
import ./paging { Listing, Paging }

pub fn add_routes(edit router: http.Router<Text>) {
  router.read("GET /users", list)
  router.write("DELETE /users/:id", remove)
  router.write("POST /logout", log_out)

  // Hashing a password needs a longer time limit.
  router.with(members.slow, group => {
    group.write("POST /login", log_in)
    group.write("POST /password", change_password)
    group.write("POST /users", add)
  })
}

// server/members limits the rate of logins itself.
fn log_in(_: Anyone<NoLimit>, request: Request) -> Response {
  members.log_in_by_name(request, database)
}

fn log_out(caller: SignedIn<Text>, request: Request) -> Response {
  members.log_out(request, caller, database)
}

data PasswordChange is Json { old_password: account.Password, new_password: account.Password }

fn change_password(caller: SignedIn<Text>, request: Request, sent: PasswordChange) -> Response {
  members.new_password(
    request,
    caller,
    sent.old_password,
    sent.new_password,
    database,
    (_, member) => member.to_response(),
  )
}

data UserView is Json { id: Text, name: Text, role: Role }

fn list(_: Staff<Text>, wanted: Paging) -> Listing<UserView> {
  page = database.members().list(wanted.cursor, wanted.limit)
  items = page.items.map(member => {
    role = Role.all.first_where(it => it.rank == member.role) else panic("a member has a role")
    UserView { id: member.id, name: member.name, role }
  })

  Listing { items, next: page.next }
}

type GivenRole = Role where it != :admin, "must be assistant or manager"
data NewUser is Json { name: Text, password: Text, role: GivenRole }

fn add(caller: Staff<Text>, request: Request, sent: NewUser) -> Response {
  hash = members.hash_password(sent.password, database)
  database.write(request, caller, (_, tx) => {
    member = members.add_account(edit tx, sent.name, hash, database)
    members.set_role(edit tx, member.id, sent.role.rank, members.as_staff(caller), database)
    Created(UserView { id: member.id, name: member.name, role: sent.role }).respond()
  })
}

// Staff remove someone of a lower role, and an admin also an earlier admin. So nobody can remove
// the latest admin, and there always is one.
fn remove(caller: Staff<Text>, request: Request, id: Str) -> Response {
  database.write(request, caller, (state, tx) => {
    leaver = error.found(tx.members.get(id))
    remover = tx.members.get(tx.user_id) else panic("a change's caller is still a member")
    permission = if admins.is_later(state.admins, remover, leaver) {
      members.allowed_by_app()
    } else {
      members.as_staff(caller)
    }

    members.remove_account(edit tx, id, permission, database)
    http.empty(204)
  })
}
