import json
import random { Rng }
import tasks
import server/scenarios { Reply, anonymous, start }
import /src/scenes {
  Person, crash, is_conflict, joined, logged_in, open_mill, settled_pool, try_joining,
  try_logging_in, with_server,
}

with scenarios

test "whoever joins is a grower, whatever they ask for" {
  with_server(() => {
    reply = anonymous().post("/join", `{"name":"ann","password":"ann password","role":"owner"}`)
    expect reply.status() == 201 and reply.text_at("role") == "grower"
    expect logged_in("ann").client.get("/members").status() == 403
  })
}

test "joining and signing in take JSON as well as a form" {
  with_server(() => {
    login = `{"name":"José","password":"green\u0000olives"}`
    id = anonymous().post("/join", login).text_at("id")
    expect anonymous().post("/login", login).text_at("id") == id
    expect logged_in("José", "green\u{0}olives").id == id
    for (body, code) in [
      (`{"name":"\u0430nn","password":"green olives"}`, "bad_name"),
      (`{"name":"Éléonore","password":"ÉLÉONORE"}`, "bad_password"),
    ] {
      expect anonymous().post("/join", body).text_at("error") == code
    }
  })
}

test "a name can't have letters from more than one of Latin, Greek and Cyrillic" {
  with_server(() => {
    olga = logged_in("olga")
    for name in ["\u{430}nn", "\u{3bf}lga"] {
      refusal = try_joining(name, "green olives")
      expect refusal.status() == 400 and refusal.text_at("error") == "bad_name"
    }

    expect olga.client.get("/members").int_at("items.size") == 1
    for name in ["José", "Γιώργος", "Иван", "田中ひろし", "o'neil-2"] {
      expect try_joining(name, "green olives").status() == 201
    }
  })
}

// Latin, Greek and Cyrillic letters, from several of Unicode's blocks, and then what's none of
// those: other scripts' letters, digits, signs, an accent and a Roman numeral.
const alphabets: List<Text> = ["aZéßŁạａ", "οΩώςἀϊ", "аЯёїԁꙋ", "田ひאب2-'·\u{301}Ⅳ"]

test "a name is refused just when it mixes those alphabets" (seed: u64) {
  set_time_limit(5m)
  with_server(() => {
    var rng = random.new(seed)
    for at in 0..10 {
      var name = "{at}", used = Set<Int>()
      for _ in 0..rng.between(1, 5) {
        alphabet = rng.below(4)
        letters = alphabets[alphabet].char_list()
        name.push_char(letters[rng.below(letters.size)])
        if alphabet < 3 { used.add(alphabet) }
      }

      reply = try_joining(name, "green olives")
      expect (name, reply.status()) == (name, if used.size > 1 { 400 } else { 201 })
      if used.size > 1 {
        expect reply.text_at("error") == "bad_name"
        expect try_logging_in(name, "green olives").status() == 401
      }
    }
  })
}

test "a manager appoints and dismisses operators, and only the owner dismisses a manager" {
  with_server(() => {
    (mill, ann) = (open_mill(), joined("ann"))
    expect ann.appoint(ann, "operator").status() == 403
    expect mill.operator.appoint(ann, "operator").status() == 403
    expect mill.manager.appoint(ann, "operator").text_at("role") == "operator"
    expect ann.client.get("/members").text_at("items.3.name") == "ann"
    expect mill.manager.appoint(ann, "grower").status() == 200
    expect ann.client.get("/members").status() == 403

    expect mill.manager.appoint(ann, "manager").status() == 200
    expect mill.manager.appoint(ann, "grower").status() == 403
    expect mill.owner.appoint(ann, "grower").status() == 200
    expect mill.owner.appoint(ann, "owner").status() == 400
    expect mill.manager.appoint(mill.owner, "grower").status() == 403
  })
}

test "a new password ends the old sessions" {
  with_server(() => {
    ann = joined("ann").client
    expect ann.post("/password", `{"old_password":"a wrong guess","password":"green olives"}`)
        .status()
      == 403
    changed = ann.post("/password", `{"old_password":"ann password","password":"green olives"}`)
    expect ann.post("/logout", "").status() == 401
    expect ann.with_login(changed).post("/logout", "").status() == 204
    expect try_logging_in("ann", "green olives").status() == 200
  })
}

fn is_signed_in(person: Person) -> Bool { person.client.get("/balances").status() != 401 }

test "a manager gives a grower a new password, which ends the old one and all of their tokens" {
  with_server(() => {
    (mill, ann, bo, _) = settled_pool()
    (other_phone, balances) = (logged_in("ann"), ann.client.get("/balances").body)
    given = mill.manager.give_password(ann, "ripe black olives")
    expect given.status() == 200
    expect given.body
      == json.object().put("id", ann.id).put("name", "ann").put("role", "grower").finish()

    for _ in 0..2 {
      expect not is_signed_in(ann) and not is_signed_in(other_phone)
      expect is_signed_in(bo) and is_signed_in(mill.manager)
      expect try_logging_in("ann", "ann password").status() == 401
      session = try_logging_in("ann", "ripe black olives")
      expect session.text_at("id") == ann.id
      expect ann.client.with_login(session).get("/balances").body == balances
      crash()
    }
  })
}

test "only a manager or an owner gives a password, to someone whom they outrank" {
  with_server(() => {
    (mill, ann, mia) = (open_mill(), joined("ann"), joined("mia"))
    (marta, password) = (mill.manager, "ripe black olives")
    expect mill.owner.appoint(mia, "manager").status() == 200
    expect mill.operator.give_password(ann, password).status() == 403
    expect ann.give_password(ann, password).status() == 403
    for member in [mia, mill.owner, marta] {
      expect marta.give_password(member, password).status() == 403
    }

    expect mill.owner.give_password(mill.owner, password).status() == 403
    expect marta.give_password(Person { ..ann, id: "nobody" }, password).status() == 404
    expect marta.give_password(ann, "abc").status() == 400
    expect [ann, mia, marta, mill.operator, mill.owner].all(person => is_signed_in(person))

    expect mill.owner.give_password(mia, password).text_at("role") == "manager"
    expect marta.give_password(mill.operator, password).text_at("role") == "operator"
  })
}

test "a password that's refused on joining can't be given either" {
  with_server(() => {
    (mill, name) = (open_mill(), "Éléonore")
    refused = ["", "7 chars", "iloveyou", "olives ".repeat(600), name, " ÉLÉONORE "]
    for password in refused {
      expect try_joining(name, password).text_at("error") == "bad_password"
    }

    member = joined(name, "green olives")
    for password in refused {
      reply = mill.manager.give_password(member, password)
      expect reply.status() == 400 and reply.text_at("error") == "bad_password"
    }

    missing = mill.manager.client.put("/members/{member.id}/password", `{}`)
    expect missing.status() == 400 and missing.text_at("error") == "bad_password"
    expect is_signed_in(member) and try_logging_in(name, "green olives").status() == 200
  })
}

fn Person.choose_password(self, current: Str, password: Str) -> Reply {
  body = json.object().put("old_password", current).put("password", password).finish()
  @client.post("/password", body)
}

test "nobody can choose their own name as their password" {
  with_server(() => {
    (giuseppina, marta) = (joined("giuseppina"), joined("marta-rossi"))
    expect logged_in("olga").appoint(marta, "manager").status() == 200
    for (member, name, password) in [
      (giuseppina, "giuseppina", "giuseppina"),
      (marta, "marta-rossi", "Marta-Rossi"),
    ] {
      refusal = member.choose_password("{name} password", password)
      expect refusal.status() == 400 and refusal.text_at("error") == "bad_password"
      expect is_signed_in(member) and try_logging_in(name, "{name} password").status() == 200
      expect try_logging_in(name, password).status() == 401
      expect member.choose_password("{name} password", "ripe black olives").status() == 200
    }
  })
}

test "a bad name, a wrong old password or too low a rank is refused before a bad password" {
  with_server(() => {
    mixed = try_joining("\u{430}nn", "abc")
    expect mixed.status() == 400 and mixed.text_at("error") == "bad_name"
    expect joined("giuseppina").choose_password("a wrong guess", "giuseppina").status() == 403

    (olga, mia, marta) = (logged_in("olga"), joined("mia"), joined("marta-rossi"))
    for member in [mia, marta] { expect olga.appoint(member, "manager").status() == 200 }
    expect mia.give_password(marta, "marta-rossi").status() == 403
  })
}

test "a password that its member chooses can have a NUL, as on joining" {
  with_server(() => {
    member = joined("giuseppina", "green\u{0}olives")
    expect member.choose_password("green\u{0}olives", "giuseppina").status() == 400
    expect member.choose_password("green\u{0}olives", "black\u{0}olives").status() == 200
    expect try_logging_in("giuseppina", "black\u{0}olives").status() == 200
  })
}

test "a Turkish name in capitals can't be given as its member's password" {
  with_server(() => {
    expect try_joining("ipek-ışık", "İPEK-IŞIK").text_at("error") == "bad_password"
    refusal = logged_in("olga").give_password(joined("ipek-ışık", "green olives"), "İPEK-IŞIK")
    expect refusal.status() == 400 and refusal.text_at("error") == "bad_password"
  })
}

// Each row has ways to write what a person might call one letter.
const spellings: List<List<Text>> = [
  ["a", "A", "á"],
  ["é", "É", "e\u{301}"],
  ["i", "I", "İ", "ı", "i\u{307}"],
  ["ß", "ss", "SS", "ẞ"],
  ["k", "K", "\u{212a}"],
]

const paddings: List<Text> = ["", " ", "\u{a0}", "!"]

fn respelled(edit rng: Rng, letters: [List<Text>]) -> Text {
  letters.map(ways => ways[rng.below(ways.size)]).join("")
}

// Joining is the judge, so this doesn't say which of them are refused.
test "no route sets a password that joining refuses for that name" (seed: u64) {
  set_time_limit(5m)
  with_server(() => {
    var rng = random.new(seed)
    olga = logged_in("olga")
    for at in 0..10 {
      letters = List.filled_by(rng.between(1, 3), _ => spellings[rng.below(spellings.size)])
      name = "{respelled(edit rng, letters)}-grower{at}"
      password = "{paddings[rng.below(paddings.size)]}{respelled(edit rng, letters)}-Grower{at}"
      joining = try_joining(name, password)
      if joining.status() == 201 { continue }
      expect joining.text_at("error") == "bad_password"

      member = joined(name, "green olives")
      chosen = member.choose_password("green olives", password)
      for reply in [chosen, olga.give_password(member, password)] {
        expect (name, password, reply.status()) == (name, password, 400)
        expect reply.text_at("error") == "bad_password"
      }

      expect is_signed_in(member) and try_logging_in(name, "green olives").status() == 200
    }
  })
}

test "a thief who logs in or changes the password at the same time keeps no way in" {
  with_server(() => {
    (mill, ann) = (open_mill(), joined("ann"))
    replies = simulate(only: [], () => tasks.map_index(3, i => match i {
      0 => mill.manager.give_password(ann, "ripe black olives")
      1 => try_logging_in("ann", "ann password")
      else =>
        ann.client.post("/password", `{"old_password":"ann password","password":"stolen olives"}`)
    }))

    expect replies[0].status() == 200
    for session in replies[1..].filter(reply => reply.status() == 200) {
      expect anonymous().with_login(session).get("/balances").status() == 401
    }

    expect try_logging_in("ann", "ripe black olives").status() == 200
  })
}

test "whatever fails, a password is replaced along with its tokens or not at all" {
  set_time_limit(5m)
  with_server(() => {
    (mill, ann) = (open_mill(), joined("ann"))
    reply = simulate(() => mill.manager.give_password(ann, "ripe black olives"))
    is_replaced = try_logging_in("ann", "ripe black olives").status() == 200
    expect is_replaced or reply.end is not :status(200)
    expect is_signed_in(ann) == not is_replaced
    expect try_logging_in("ann", "ann password").status() == if is_replaced { 401 } else { 200 }
  })
}

// Starts the server again with this `OWNER_NAME`, and signs them in.
fn started_by(name: Str) -> Person {
  start(["OWNER_NAME={name}", "OWNER_PASSWORD={name} password"])
  logged_in(name)
}

test "a newer owner can dismiss an older one, who can do nothing to them and doesn't come back" {
  with_server(() => {
    olga = logged_in("olga")
    oscar = started_by("oscar")
    listed = olga.client.get("/members")
    expect listed.text_at("items.0.role") == "owner" and listed.text_at("items.1.role") == "owner"
    expect olga.appoint(oscar, "grower").status() == 403
    expect olga.give_password(oscar, "ripe black olives").status() == 403
    expect oscar.appoint(oscar, "grower").status() == 403
    expect oscar.appoint(olga, "grower").text_at("role") == "grower"
    expect olga.set_tariff("2", "100").status() == 403
    expect oscar.appoint(olga, "owner").status() == 400

    expect started_by("olga").set_tariff("2", "100").status() == 403
    expect try_logging_in("olga", "olga password").text_at("role") == "grower"

    otilia = started_by("otilia")
    expect oscar.give_password(otilia, "ripe black olives").status() == 403
    expect otilia.give_password(oscar, "ripe black olives").status() == 200
    expect not is_signed_in(oscar)
    expect try_logging_in("oscar", "ripe black olives").text_at("role") == "owner"
  })
}

test "an older owner's name doesn't make them the newest, and a member's doesn't make an owner" {
  with_server(() => {
    (ann, oscar) = (joined("ann"), started_by("oscar"))
    olga = started_by("olga")
    expect olga.appoint(oscar, "grower").status() == 403
    expect started_by("ann").client.get("/members").status() == 403
    expect oscar.appoint(olga, "manager").status() == 200
    expect olga.appoint(ann, "operator").status() == 200
  })
}

test "each member can change the role and the password of just those below them" {
  with_server(() => {
    mill = open_mill()
    ladder = [
      joined("ann"),
      mill.operator,
      mill.manager,
      mill.owner,
      started_by("oscar"),
      started_by("otilia"),
    ]
    (caller, member, is_role) = (each(0..6), each(0..6), each(true, false))
    reply = if is_role {
      ladder[caller].appoint(ladder[member], "grower")
    } else {
      ladder[caller].give_password(ladder[member], "ripe black olives")
    }

    expect reply.status() == if caller >= 2 and caller > member { 200 } else { 403 }
  })
}

test "an owner who acts while being dismissed can't stop it" {
  with_server(() => {
    (olga, oscar) = (logged_in("olga"), started_by("oscar"))
    statuses = simulate(only: [], () => tasks.map_index(3, i => match i {
      0 => oscar.appoint(olga, "grower").status()
      1 => olga.appoint(oscar, "grower").status()
      else => olga.give_password(oscar, "stolen olives").status()
    }))

    expect statuses == [200, 403, 403]
    expect is_signed_in(oscar) and olga.client.get("/members").status() == 403
  })
}

// ## The passwords that a dismissed manager gave

fn ended_by(reply: Reply) -> List<Text> {
  json.decode<List<Text>>(reply.json_at("ended_passwords"))
}

// Gives them a password, and returns whoever then signs in with it.
fn Person.let_in(self, member: Person, name: Str, password: Str) -> Person {
  expect @give_password(member, password).status() == 200
  logged_in(name, password)
}

test "lowering a role ends the passwords that they gave and that are still in use" {
  with_server(() => {
    (olga, mia) = (logged_in("olga"), joined("mia"))
    var opal = joined("opal"), ann = joined("ann"), bob = joined("bob")
    expect olga.appoint(mia, "manager").status() == 200
    expect olga.appoint(opal, "operator").status() == 200
    opal = mia.let_in(opal, "opal", "mia's for opal")
    ann = mia.let_in(ann, "ann", "mia's for ann")
    bob = mia.let_in(bob, "bob", "mia's for bob")
    ann.client = ann.client.with_login(ann.choose_password("mia's for ann", "ann's own olives"))
    bob = olga.let_in(bob, "bob", "olga's for bob")
    (promoted, kept) = (olga.appoint(opal, "manager"), olga.appoint(mia, "manager"))
    expect is_signed_in(opal)

    crash()
    dismissed = olga.appoint(mia, "grower")
    for _ in 0..2 {
      expect opal.appoint(mia, "manager").status() == 401
      expect try_logging_in("opal", "mia's for opal").status() == 401
      expect [ann, bob, mia].all(person => is_signed_in(person))
      expect try_logging_in("ann", "ann's own olives").status() == 200
      expect try_logging_in("bob", "olga's for bob").status() == 200
      expect try_logging_in("mia", "mia password").text_at("role") == "grower"
      crash()
    }

    expect ended_by(promoted) == [] and ended_by(kept) == [] and ended_by(dismissed) == [opal.id]
    expect olga.give_password(opal, "olga's for opal").status() == 200
    expect try_logging_in("opal", "olga's for opal").text_at("role") == "manager"
  })
}

// Returns the owner, the manager Mia, and the manager Opal as she signed in with Mia's password.
fn mia_and_opal() -> (Person, Person, Person) {
  (olga, mia) = (logged_in("olga"), joined("mia"))
  expect olga.appoint(mia, "manager").status() == 200
  opal = mia.let_in(joined("opal"), "opal", "mia's clé for opal")
  expect olga.appoint(opal, "manager").status() == 200
  (olga, mia, opal)
}

test "a member whose password has ended keeps their name, their role and their records" {
  with_server(() => {
    (olga, mia, opal) = mia_and_opal()
    delivery = opal.deliver("own")
    expect ended_by(olga.appoint(mia, "operator")) == [opal.id]
    expect try_joining("opal", "a stranger's olives").status() == 409
    listed = olga.client.get("/members")
    expect listed.text_at("items.2.id") == opal.id and listed.text_at("items.2.role") == "manager"
    expect ended_by(olga.appoint(mia, "grower")) == []
    back = olga.let_in(opal, "opal", "olga's for opal")
    expect back.client.get("/deliveries/{delivery}").text_at("grower") == opal.id
  })
}

test "a password that's refused isn't on record as given, and one that's given isn't given twice" {
  with_server(() => {
    (olga, mia, giuseppina) = (logged_in("olga"), joined("mia"), joined("giuseppina"))
    expect olga.appoint(mia, "manager").status() == 200
    for password in ["green\u{0}olives", "Giuseppina"] {
      expect mia.give_password(giuseppina, password).status() == 400
      expect is_signed_in(giuseppina)
    }

    expect ended_by(olga.appoint(mia, "operator")) == []
    expect try_logging_in("giuseppina", "giuseppina password").status() == 200

    keyed = olga.with_key("k")
    back = keyed.let_in(giuseppina, "giuseppina", "ripe black olives")
    expect is_conflict(keyed.give_password(giuseppina, "ripe black olives"), "already_done")
    expect is_signed_in(back)
  })
}

test "choosing the password that was given doesn't replace it" {
  with_server(() => {
    (olga, mia, opal) = mia_and_opal()
    same = each("mia's clé for opal", "mia's cle\u{301} for opal")
    expect opal.choose_password("mia's clé for opal", same).status() == 200
    expect ended_by(olga.appoint(mia, "grower")) == [opal.id]
    expect try_logging_in("opal", same).status() == 401
  })
}

test "a manager who gives and uses passwords while being dismissed keeps none of them" {
  with_server(() => {
    ((olga, mia, opal), ann) = (mia_and_opal(), joined("ann"))
    replies = simulate(only: [], () => tasks.map_index(4, i => match i {
      0 => olga.appoint(mia, "grower")
      1 => mia.give_password(ann, "mia's for ann")
      2 => try_logging_in("opal", "mia's clé for opal")
      else => opal.appoint(mia, "manager")
    }))

    is_given = replies[1].status() == 200
    expect ended_by(replies[0]) == if is_given { [opal.id, ann.id] } else { [opal.id] }
    expect try_logging_in("ann", "mia's for ann").status() == 401
    expect is_signed_in(ann) == not is_given
    if replies[2].status() == 200 {
      expect anonymous().with_login(replies[2]).get("/balances").status() == 401
    }

    expect try_logging_in("mia", "mia password").text_at("role") == "grower"
  })
}

test "whatever fails, a role is lowered along with the passwords that they gave or not at all" {
  set_time_limit(5m)
  with_server(() => {
    (olga, mia, opal) = mia_and_opal()
    reply = simulate(() => olga.appoint(mia, "grower"))
    is_lowered = try_logging_in("mia", "mia password").text_at("role") == "grower"
    expect is_lowered or reply.end is not :status(200)
    expect is_signed_in(opal) == not is_lowered
    expect ended_by(olga.appoint(mia, "grower")).size == if is_lowered { 0 } else { 1 }
    expect try_logging_in("opal", "mia's clé for opal").status() == 401
  })
}

// A plain model of a member. `giver` is the place, in the list of them, of whoever gave its
// password.
data Login {
  name: Text,
  person: Person,
  rank: Int,
  password: Text,
  giver: Int? = none,
  is_ended: Bool = false,
}

fn Login.sign_in_with(edit self, password: Str) {
  @person = logged_in(@name, password)
  @password = password
  @is_ended = false
}

// Two owners, two managers, an operator and a grower.
fn six_logins() -> List<Login> {
  (mill, mia) = (open_mill(), joined("mia"))
  expect mill.owner.appoint(mia, "manager").status() == 200
  [
    ("oscar", started_by("oscar"), 4),
    ("olga", mill.owner, 3),
    ("marta", mill.manager, 2),
    ("mia", mia, 2),
    ("otto", mill.operator, 1),
    ("ann", joined("ann"), 0),
  ].map(((name, person, rank)) => Login { name, person, rank, password: "{name} password" })
}

fn status_of_edit(by: Login, member: Login) -> Int {
  if by.is_ended { 401 } else if by.rank >= 2 and by.rank > member.rank { 200 } else { 403 }
}

// Gives a password, chooses one or changes a role, both on the server and in the model.
fn take_some_step(edit rng: Rng, edit logins: List<Login>, new_password: Str) {
  // Most steps go down the list, so that they're allowed, and most roles that change are a giver's.
  (kind, anyone) = (rng.below(6), rng.between(1, 5))
  at = if kind > 3 { max(logins[anyone].giver else anyone, 1) } else { anyone }
  by = rng.below(if rng.chance(0.9) { min(at, 4) } else { 6 })
  (caller, member) = (copy logins[by], copy logins[at])
  match kind {
    0..=2 => {
      status = caller.person.give_password(member.person, new_password).status()
      expect status == status_of_edit(caller, member)
      if status != 200 { return }
      logins[at].sign_in_with(new_password)
      logins[at].giver = by
    }
    3 => {
      // A password that's chosen again is still the one that was given.
      password = if rng.chance(0.5) { copy member.password } else { copy new_password }
      status = member.person.choose_password(member.password, password).status()
      expect status == if member.is_ended { 401 } else { 200 }
      if status != 200 { return }
      logins[at].sign_in_with(password)
      if password != member.password { logins[at].giver = none }
    }
    else => {
      rank = min(rng.below(4), 2)
      reply = caller.person.appoint(member.person, ["grower", "operator", "manager"][rank])
      expect reply.status() == status_of_edit(caller, member)
      if reply.status() != 200 { return }
      logins[at].rank = rank
      var ended = List<Text>()
      for edit login in logins {
        if rank >= member.rank or login.giver != at { continue }
        login.giver = none
        login.is_ended = true
        ended.push(login.person.id)
      }

      for login in logins {
        expect (login.name, is_signed_in(login.person)) == (login.name, not login.is_ended)
        expect try_logging_in(login.name, login.password).status()
          == if login.is_ended { 401 } else { 200 }
      }

      expect ended_by(reply) == ended.sorted()
    }
  }
}

test "a password works until it's replaced, or its giver's role is lowered" (seed: u64) {
  set_time_limit(5m)
  with_server(() => {
    var logins = six_logins(), rng = random.new(seed)
    for step in 0..40 {
      take_some_step(edit rng, edit logins, "password number {step}")
    }
  })
}
