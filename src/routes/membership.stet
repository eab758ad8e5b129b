// Joining, signing in, appointing staff and giving new passwords. Members can't be deleted, since
// the mill's records refer to them.
import format
import json { Json }
import server/http { Anyone, NoLimit, Request, Response, SignedIn }
import server/members { Member }
import server/saved_state { Draft }
import server/verbs { Verbs }
import /src/login_rules
import /src/paging { Page, Paging, page_of }
import /src/roles { Manager, Operator, Role }
import /src/state { database }

pub fn add_routes(edit router: http.Router<Text>) {
  router.write("POST /logout", log_out)
  router.read("GET /members", list)
  router.write("PUT /members/:id/role", set_role)

  // These hash a password, so they get a longer time limit.
  router.with(members.slow, group => {
    group.write("POST /join", join)
    group.write("POST /login", log_in)
    group.write("POST /password", change_password)
    group.write("PUT /members/:id/password", set_password)
  })
}

data MemberReply is Json { id: Text, name: Text, role: Role }

fn reply_for(member: Member) -> MemberReply {
  MemberReply { id: member.id, name: member.name, role: roles.with_rank(member.role) }
}

// server/members limits the rate of these two itself, and adds the token to their replies.
fn join(_: Anyone<NoLimit>, request: Request) -> Response {
  login = members.login_in(request, "name")
  login_rules.check_new_name(login.name)
  members.sign_up_and_log_in(request, login, database, (_, member) => {
    http.json_of(201, reply_for(member.to_member()))
  })
}

fn log_in(_: Anyone<NoLimit>, request: Request) -> Response {
  members.log_in(request, members.login_in(request, "name"), database, (_, member) => {
    http.json_of(200, reply_for(member))
  })
}

fn log_out(caller: SignedIn<Text>, request: Request) -> Response {
  members.log_out(request, caller, database)
}

fn change_password(caller: SignedIn<Text>, request: Request) -> Response {
  current = login_rules.own_password_in(request, "old_password")
  chosen = login_rules.own_password_in(request, "password")
  members.new_password(
    request,
    caller,
    current.sealed,
    chosen.sealed,
    database,
    (Draft { state, .. }, member) => {
      chosen.check_not_name(member.name)
      if chosen.replaces(current) { state.forget_given_password(member.id) }
      http.json_of(200, reply_for(member))
    },
  )
}

fn list(_: Operator, paging: Paging) -> Page<MemberReply> {
  page_of(database.members().list(paging.from, paging.limit), reply_for)
}

// The roles that can be given out. An owner can only be added by the server's settings.
table Appointment | role: Role {
  grower          | :grower
  operator        | :operator
  manager         | :manager
}

data NewRole is Json { role: Appointment }

data RoleReply is Json { member: format.Flat<MemberReply>, ended_passwords: List<Text> }

// server/members refuses unless the caller outranks the member. Then they also outrank all to whom
// the member gave a password, since none of those can have risen above the member.
fn set_role(manager: Manager, request: Request, id: Str, new: NewRole) -> Response {
  (appointment, permission) = (new.role, members.as_staff(manager))
  database.write(request, manager, (state, tx) => {
    is_lowered = tx.members.get(id) is some(was) and appointment.role.rank < was.role
    members.set_role(edit tx, id, appointment.role.rank, permission, database)
    ended_passwords: List<Text> = if is_lowered { state.given_passwords_by(id) } else { [] }
    for holder in ended_passwords {
      members.set_password(edit tx, holder, members.no_password(), permission, database)
      state.forget_given_password(holder)
    }

    member = tx.members.get(id) else panic("set_role has just found them")
    http.json_of(200, RoleReply { member: format.Flat(reply_for(member)), ended_passwords })
  })
}

// As above, the caller has to outrank the member. All of the member's sessions end.
fn set_password(manager: Manager, request: Request, id: Str) -> Response {
  password = login_rules.given_password_in(request)
  (hash, permission) = (members.hash_password(password, database), members.as_staff(manager))
  database.write(request, manager, (state, tx) => {
    members.set_password(edit tx, id, hash, permission, database)
    state.record_given_password(tx, id)
    member = tx.members.get(id) else panic("set_password has just found them")

    // This comes after the change so that its 404 and 403 come first. That's safe, since a write
    // that fails saves nothing, so the old password and its sessions still work.
    login_rules.check_not_name(password, member.name)
    http.json_of(200, reply_for(member))
  })
}
