// Tests that the passwords which someone gave end when their role is lowered.
import tasks
import server/scenarios { anonymous }
import /src/scenes {
  Person, crash, ended_by, is_conflict, is_signed_in, joined, logged_in, try_joining,
  try_logging_in, with_server,
}

with scenarios

// Gives them a password, and returns whoever then signs in with it.
fn Person.let_in(self, member: Person, name: Str, password: Str) -> Person {
  expect @give_password(member, password).status() == 200
  logged_in(name, password)
}

// Returns the owner, the manager Mia, and the manager Opal as she signed in with Mia's password.
fn mia_and_opal() -> (Person, Person, Person) {
  (olga, mia) = (logged_in("olga"), joined("mia"))
  expect olga.appoint(mia, "manager").status() == 200
  opal = mia.let_in(joined("opal"), "opal", "mia's clé for opal")
  expect olga.appoint(opal, "manager").status() == 200
  (olga, mia, opal)
}

test "lowering a role ends the passwords that they gave and that are still in use" {
  with_server(() => {
    (olga, mia) = (logged_in("olga"), joined("mia"))
    var opal = joined("opal"), ann = joined("ann"), bob = joined("bob")
    expect olga.appoint(mia, "manager").status() == 200
    expect olga.appoint(opal, "operator").status() == 200
    opal = mia.let_in(opal, "opal", "mia's for opal")
    ann = mia.let_in(ann, "ann", "mia's for ann")
    bob = mia.let_in(bob, "bob", "mia's for bob")
    ann.client = ann.client.with_login(ann.choose_password("mia's for ann", "ann's own olives"))
    bob = olga.let_in(bob, "bob", "olga's for bob")
    (promoted, kept) = (olga.appoint(opal, "manager"), olga.appoint(mia, "manager"))
    expect is_signed_in(opal)

    crash()
    dismissed = olga.appoint(mia, "grower")
    for _ in 0..2 {
      expect opal.appoint(mia, "manager").status() == 401
      expect try_logging_in("opal", "mia's for opal").status() == 401
      expect [ann, bob, mia].all(person => is_signed_in(person))
      expect try_logging_in("ann", "ann's own olives").status() == 200
      expect try_logging_in("bob", "olga's for bob").status() == 200
      expect try_logging_in("mia", "mia password").text_at("role") == "grower"
      crash()
    }

    expect ended_by(promoted) == [] and ended_by(kept) == [] and ended_by(dismissed) == [opal.id]
    expect olga.give_password(opal, "olga's for opal").status() == 200
    expect try_logging_in("opal", "olga's for opal").text_at("role") == "manager"
  })
}

test "a member whose password has ended keeps their name, their role and their records" {
  with_server(() => {
    (olga, mia, opal) = mia_and_opal()
    delivery = opal.deliver("own")
    expect ended_by(olga.appoint(mia, "operator")) == [opal.id]
    expect try_joining("opal", "a stranger's olives").status() == 409
    listed = olga.client.get("/members")
    expect listed.text_at("items.2.id") == opal.id and listed.text_at("items.2.role") == "manager"
    expect ended_by(olga.appoint(mia, "grower")) == []
    back = olga.let_in(opal, "opal", "olga's for opal")
    expect back.client.get("/deliveries/{delivery}").text_at("grower") == opal.id
  })
}

test "a password that's refused isn't on record as given, and one that's given isn't given twice" {
  with_server(() => {
    (olga, mia, giuseppina) = (logged_in("olga"), joined("mia"), joined("giuseppina"))
    expect olga.appoint(mia, "manager").status() == 200
    for password in ["green\u{0}olives", "Giuseppina"] {
      expect mia.give_password(giuseppina, password).status() == 400
      expect is_signed_in(giuseppina)
    }

    expect ended_by(olga.appoint(mia, "operator")) == []
    expect try_logging_in("giuseppina", "giuseppina password").status() == 200

    keyed = olga.with_key("k")
    back = keyed.let_in(giuseppina, "giuseppina", "ripe black olives")
    expect is_conflict(keyed.give_password(giuseppina, "ripe black olives"), "already_done")
    expect is_signed_in(back)
  })
}

test "choosing the password that was given doesn't replace it" {
  with_server(() => {
    (olga, mia, opal) = mia_and_opal()
    same = each("mia's clé for opal", "mia's cle\u{301} for opal")
    expect opal.choose_password("mia's clé for opal", same).status() == 200
    expect ended_by(olga.appoint(mia, "grower")) == [opal.id]
    expect try_logging_in("opal", same).status() == 401
  })
}

test "a manager who gives and uses passwords while being dismissed keeps none of them" {
  with_server(() => {
    ((olga, mia, opal), ann) = (mia_and_opal(), joined("ann"))
    replies = simulate(only: [], () => tasks.map_index(4, i => match i {
      0 => olga.appoint(mia, "grower")
      1 => mia.give_password(ann, "mia's for ann")
      2 => try_logging_in("opal", "mia's clé for opal")
      else => opal.appoint(mia, "manager")
    }))

    is_given = replies[1].status() == 200
    expect ended_by(replies[0]) == if is_given { [opal.id, ann.id] } else { [opal.id] }
    expect try_logging_in("ann", "mia's for ann").status() == 401
    expect is_signed_in(ann) == not is_given
    if replies[2].status() == 200 {
      expect anonymous().with_login(replies[2]).get("/balances").status() == 401
    }

    expect try_logging_in("mia", "mia password").text_at("role") == "grower"
  })
}

test "whatever fails, a role is lowered along with the passwords that they gave or not at all" {
  set_time_limit(5m)
  with_server(() => {
    (olga, mia, opal) = mia_and_opal()
    reply = simulate(() => olga.appoint(mia, "grower"))
    is_lowered = try_logging_in("mia", "mia password").text_at("role") == "grower"
    expect is_lowered or reply.end is not :status(200)
    expect is_signed_in(opal) == not is_lowered
    expect ended_by(olga.appoint(mia, "grower")).size == if is_lowered { 0 } else { 1 }
    expect try_logging_in("opal", "mia's clé for opal").status() == 401
  })
}
