// Tests of which names and passwords are refused, on each route that takes one.
import random { Rng }
import server/scenarios
import ./scenes {
  is_signed_in, joined, logged_in, open_mill, try_joining, try_logging_in, with_server,
}

with scenarios

// Latin, Greek and Cyrillic letters, from several of Unicode's blocks, and then what's none of
// those: other scripts' letters, digits, signs, an accent and a Roman numeral.
const alphabets: List<Text> = ["aZéßŁạａ", "οΩώςἀϊ", "аЯёїԁꙋ", "田ひאب2-'·\u{301}Ⅳ"]

// Each row has ways to write what a person might call one letter.
const spellings: List<List<Text>> = [
  ["a", "A", "á"],
  ["é", "É", "e\u{301}"],
  ["i", "I", "İ", "ı", "i\u{307}"],
  ["ß", "ss", "SS", "ẞ"],
  ["k", "K", "\u{212a}"],
]

const paddings: List<Text> = ["", " ", "\u{a0}", "!"]

fn respelled(edit rng: Rng, letters: [List<Text>]) -> Text {
  letters.map(ways => ways[rng.below(ways.size)]).join("")
}

// ## Names

test "a name can't have letters from more than one of Latin, Greek and Cyrillic" {
  with_server(() => {
    olga = logged_in("olga")
    for name in ["\u{430}nn", "\u{3bf}lga"] {
      refusal = try_joining(name, "green olives")
      expect refusal.status() == 400 and refusal.text_at("error") == "bad_name"
    }

    expect olga.client.get("/members").int_at("items.size") == 1
    for name in ["José", "Γιώργος", "Иван", "田中ひろし", "o'neil-2"] {
      expect try_joining(name, "green olives").status() == 201
    }
  })
}

test "a name is refused just when it mixes those alphabets" (seed: u64) {
  set_time_limit(5m)
  with_server(() => {
    var rng = random.new(seed)
    for at in 0..10 {
      var name = "{at}", used = Set<Int>()
      for _ in 0..rng.between(1, 5) {
        alphabet = rng.below(4)
        letters = alphabets[alphabet].char_list()
        name.push_char(letters[rng.below(letters.size)])
        if alphabet < 3 { used.add(alphabet) }
      }

      reply = try_joining(name, "green olives")
      expect (name, reply.status()) == (name, if used.size > 1 { 400 } else { 201 })
      if used.size > 1 {
        expect reply.text_at("error") == "bad_name"
        expect try_logging_in(name, "green olives").status() == 401
      }
    }
  })
}

// ## Passwords

test "a password that's refused on joining can't be given either" {
  with_server(() => {
    (mill, name) = (open_mill(), "Éléonore")
    refused = ["", "7 chars", "iloveyou", "olives ".repeat(600), name, " ÉLÉONORE "]
    for password in refused {
      expect try_joining(name, password).text_at("error") == "bad_password"
    }

    member = joined(name, "green olives")
    for password in refused {
      reply = mill.manager.give_password(member, password)
      expect reply.status() == 400 and reply.text_at("error") == "bad_password"
    }

    missing = mill.manager.client.put("/members/{member.id}/password", `{}`)
    expect missing.status() == 400 and missing.text_at("error") == "bad_password"
    expect is_signed_in(member) and try_logging_in(name, "green olives").status() == 200
  })
}

test "nobody can choose their own name as their password" {
  with_server(() => {
    (giuseppina, marta) = (joined("giuseppina"), joined("marta-rossi"))
    expect logged_in("olga").appoint(marta, "manager").status() == 200
    for (member, name, password) in [
      (giuseppina, "giuseppina", "giuseppina"),
      (marta, "marta-rossi", "Marta-Rossi"),
    ] {
      refusal = member.choose_password("{name} password", password)
      expect refusal.status() == 400 and refusal.text_at("error") == "bad_password"
      expect is_signed_in(member) and try_logging_in(name, "{name} password").status() == 200
      expect try_logging_in(name, password).status() == 401
      expect member.choose_password("{name} password", "ripe black olives").status() == 200
    }
  })
}

test "a bad name, a wrong old password or too low a rank is refused before a bad password" {
  with_server(() => {
    mixed = try_joining("\u{430}nn", "abc")
    expect mixed.status() == 400 and mixed.text_at("error") == "bad_name"
    expect joined("giuseppina").choose_password("a wrong guess", "giuseppina").status() == 403

    (olga, mia, marta) = (logged_in("olga"), joined("mia"), joined("marta-rossi"))
    for member in [mia, marta] { expect olga.appoint(member, "manager").status() == 200 }
    expect mia.give_password(marta, "marta-rossi").status() == 403
  })
}

test "a password that its member chooses can have a NUL, as on joining" {
  with_server(() => {
    member = joined("giuseppina", "green\u{0}olives")
    expect member.choose_password("green\u{0}olives", "giuseppina").status() == 400
    expect member.choose_password("green\u{0}olives", "black\u{0}olives").status() == 200
    expect try_logging_in("giuseppina", "black\u{0}olives").status() == 200
  })
}

test "a Turkish name in capitals can't be given as its member's password" {
  with_server(() => {
    expect try_joining("ipek-ışık", "İPEK-IŞIK").text_at("error") == "bad_password"
    refusal = logged_in("olga").give_password(joined("ipek-ışık", "green olives"), "İPEK-IŞIK")
    expect refusal.status() == 400 and refusal.text_at("error") == "bad_password"
  })
}

// Joining is the judge, so this doesn't say which of them are refused.
test "no route sets a password that joining refuses for that name" (seed: u64) {
  set_time_limit(5m)
  with_server(() => {
    var rng = random.new(seed)
    olga = logged_in("olga")
    for at in 0..10 {
      letters = List.filled_by(rng.between(1, 3), _ => spellings[rng.below(spellings.size)])
      name = "{respelled(edit rng, letters)}-grower{at}"
      password = "{paddings[rng.below(paddings.size)]}{respelled(edit rng, letters)}-Grower{at}"
      joining = try_joining(name, password)
      if joining.status() == 201 { continue }
      expect joining.text_at("error") == "bad_password"

      member = joined(name, "green olives")
      chosen = member.choose_password("green olives", password)
      for reply in [chosen, olga.give_password(member, password)] {
        expect (name, password, reply.status()) == (name, password, 400)
        expect reply.text_at("error") == "bad_password"
      }

      expect is_signed_in(member) and try_logging_in(name, "green olives").status() == 200
    }
  })
}
