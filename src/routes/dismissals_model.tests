// Gives and chooses passwords and changes roles, on the real server and in a plain model of whose
// password still works.
import random { Rng }
import server/scenarios
import /src/scenes {
  Person, ended_by, is_signed_in, joined, logged_in, open_mill, started_by, try_logging_in,
  with_server,
}

with scenarios

// A plain model of a member. `giver` is the place, in the list of them, of whoever gave its
// password.
data Login {
  name: Text,
  person: Person,
  rank: Int,
  password: Text,
  giver: Int? = none,
  is_ended: Bool = false,
}

fn Login.sign_in_with(edit self, password: Str) {
  @person = logged_in(@name, password)
  @password = password
  @is_ended = false
}

// Two owners, two managers, an operator and a grower.
fn six_logins() -> List<Login> {
  (mill, mia) = (open_mill(), joined("mia"))
  expect mill.owner.appoint(mia, "manager").status() == 200
  [
    ("oscar", started_by("oscar"), 4),
    ("olga", mill.owner, 3),
    ("marta", mill.manager, 2),
    ("mia", mia, 2),
    ("otto", mill.operator, 1),
    ("ann", joined("ann"), 0),
  ].map(((name, person, rank)) => Login { name, person, rank, password: "{name} password" })
}

fn status_of_edit(by: Login, member: Login) -> Int {
  if by.is_ended { 401 } else if by.rank >= 2 and by.rank > member.rank { 200 } else { 403 }
}

// Gives a password, chooses one or changes a role, both on the server and in the model.
fn take_some_step(edit rng: Rng, edit logins: List<Login>, new_password: Str) {
  // Most steps go down the list, so that they're allowed, and most roles that change are a giver's.
  (kind, anyone) = (rng.below(6), rng.between(1, 5))
  at = if kind > 3 { max(logins[anyone].giver else anyone, 1) } else { anyone }
  by = rng.below(if rng.chance(0.9) { min(at, 4) } else { 6 })
  (caller, member) = (copy logins[by], copy logins[at])
  match kind {
    0..=2 => {
      status = caller.person.give_password(member.person, new_password).status()
      expect status == status_of_edit(caller, member)
      if status != 200 { return }
      logins[at].sign_in_with(new_password)
      logins[at].giver = by
    }
    3 => {
      // A password that's chosen again is still the one that was given.
      password = if rng.chance(0.5) { copy member.password } else { copy new_password }
      status = member.person.choose_password(member.password, password).status()
      expect status == if member.is_ended { 401 } else { 200 }
      if status != 200 { return }
      logins[at].sign_in_with(password)
      if password != member.password { logins[at].giver = none }
    }
    else => {
      rank = min(rng.below(4), 2)
      reply = caller.person.appoint(member.person, ["grower", "operator", "manager"][rank])
      expect reply.status() == status_of_edit(caller, member)
      if reply.status() != 200 { return }
      logins[at].rank = rank
      var ended = List<Text>()
      for edit login in logins {
        if rank >= member.rank or login.giver != at { continue }
        login.giver = none
        login.is_ended = true
        ended.push(login.person.id)
      }

      for login in logins {
        expect (login.name, is_signed_in(login.person)) == (login.name, not login.is_ended)
        expect try_logging_in(login.name, login.password).status()
          == if login.is_ended { 401 } else { 200 }
      }

      expect ended_by(reply) == ended.sorted()
    }
  }
}

test "a password works until it's replaced, or its giver's role is lowered" (seed: u64) {
  set_time_limit(5m)
  with_server(() => {
    var logins = six_logins(), rng = random.new(seed)
    for step in 0..40 {
      take_some_step(edit rng, edit logins, "password number {step}")
    }
  })
}
