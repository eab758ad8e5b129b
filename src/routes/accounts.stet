// Joining, signing in, appointing staff and giving new passwords. Accounts can't be deleted, since
// the mill's records refer to them.
import error
import format
import json { Json }
import unicode
import server/account
import server/http { Anyone, NoLimit, Request, Response, SignedIn }
import server/members { Member }
import server/saved_state { Draft }
import server/verbs { Verbs }
import /src/paging { Page, Paging, page_of }
import /src/roles { Manager, Operator, Role }
import /src/state { database }

pub fn add_routes(edit router: http.Router<Text>) {
  router.write("POST /logout", log_out)
  router.read("GET /members", list)
  router.write("PUT /members/:id/role", set_role)

  // These hash a password, so they get a longer time limit.
  router.with(members.slow, group => {
    group.write("POST /join", join)
    group.write("POST /login", log_in)
    group.write("POST /password", change_password)
    group.write("PUT /members/:id/password", set_password)
  })
}

data MemberReply is Json { id: Text, name: Text, role: Role }

fn reply_for(member: Member) -> MemberReply {
  MemberReply { id: member.id, name: member.name, role: roles.with_rank(member.role) }
}

// These have letters that look the same, so a name that mixes them can pass for someone else's.
const similar_alphabets: List<unicode.Script> = [:latin, :greek, :cyrillic]

fn mixes_alphabets(name: Str) -> Bool {
  scripts = name.char_list().filter(c => unicode.is_letter(c)).map(c => unicode.script(c))
  similar_alphabets.count(alphabet => scripts.has(alphabet)) > 1
}

// server/members limits the rate of these two itself, and adds the token to their replies.
fn join(_: Anyone<NoLimit>, request: Request) -> Response {
  login = members.login_in(request, "name")
  if mixes_alphabets(login.name) {
    fail error.bad_request("a name can't mix Latin, Greek and Cyrillic letters", code: "bad_name")
  }

  members.sign_up_and_log_in(request, login, database, (_, member) => {
    http.json_of(201, reply_for(member.to_member()))
  })
}

fn log_in(_: Anyone<NoLimit>, request: Request) -> Response {
  members.log_in(request, members.login_in(request, "name"), database, (_, member) => {
    http.json_of(200, reply_for(member))
  })
}

fn log_out(caller: SignedIn<Text>, request: Request) -> Response {
  members.log_out(request, caller, database)
}

fn change_password(caller: SignedIn<Text>, request: Request) -> Response {
  (current, chosen) = (account.password_in(request, "old_password"), account.password_in(request))
  (was, now) = (plain_password(request, "old_password"), plain_password(request, "password"))
  members.new_password(
    request,
    caller,
    current,
    chosen,
    database,
    (Draft { state, .. }, member) => {
      if now is some(password) { check_not_name(password, member.name) }

      // Choosing the same one again doesn't replace it, since its giver still knows it.
      if now != was { state.forget_given_password(member.id) }
      http.json_of(200, reply_for(member))
    },
  )
}

// Returns a password that was sent, in the form that's hashed. That's none if it has a NUL, as no
// name or given password does.
fn plain_password(request: Request, field: Literal) -> Text? {
  sent = account.text_if_sent(request, field) catch error.Error { status: 400, .. } { none }
  unicode.nfc(try sent)
}

// server/members applies joining's other rules to every new password, but not this one.
fn check_not_name(password: Str, name: Str) {
  if unicode.name_key(password) == unicode.name_key(name)
      or turkish_key(password) == turkish_key(name) {
    fail error.bad_request("the password can't be the member's name", code: "bad_password")
  }
}

// Joining also takes İ and ı for i, which `name_key` doesn't.
fn turkish_key(text: Str) -> Text {
  unicode.name_key(unicode.nfc(text).replace("İ", "i").replace("ı", "i"))
}

fn list(_: Operator, paging: Paging) -> Page<MemberReply> {
  page_of(database.members().list(paging.from, paging.limit), reply_for)
}

// The roles that can be given out. An owner can only be added by the server's settings.
table Appointment | role: Role {
  grower          | :grower
  operator        | :operator
  manager         | :manager
}

data NewRole is Json { role: Appointment }

data RoleReply is Json { member: format.Flat<MemberReply>, ended_passwords: List<Text> }

// server/members refuses unless the caller outranks the member. Then they also outrank all to whom
// the member gave a password, since none of those can have risen above the member.
fn set_role(manager: Manager, request: Request, id: Str, new: NewRole) -> Response {
  (appointment, permission) = (new.role, members.as_staff(manager))
  database.write(request, manager, (state, tx) => {
    is_lowered = tx.members.get(id) is some(was) and appointment.role.rank < was.role
    members.set_role(edit tx, id, appointment.role.rank, permission, database)
    ended_passwords: List<Text> = if is_lowered { state.given_passwords_by(id) } else { [] }
    for holder in ended_passwords {
      members.set_password(edit tx, holder, members.no_password(), permission, database)
      state.forget_given_password(holder)
    }

    member = tx.members.get(id) else panic("set_role has just found them")
    http.json_of(200, RoleReply { member: format.Flat(reply_for(member)), ended_passwords })
  })
}

// As above, the caller has to outrank the member. All of the member's sessions end.
fn set_password(manager: Manager, request: Request, id: Str) -> Response {
  password = account.text_if_sent(request, "password")
    else fail error.bad_request("the password is missing", code: "bad_password")
  (hash, permission) = (members.hash_password(password, database), members.as_staff(manager))
  database.write(request, manager, (state, tx) => {
    members.set_password(edit tx, id, hash, permission, database)
    state.record_given_password(tx, id)
    member = tx.members.get(id) else panic("set_password has just found them")
    check_not_name(password, member.name)
    http.json_of(200, reply_for(member))
  })
}
