// The mill's own rules for names and passwords, beyond those that server/members applies.
import error
import unicode
import server/account
import server/http { Request }

// ## Names

// These have letters that look the same, so a name that mixes them can pass for someone else's.
const similar_alphabets: List<unicode.Script> = [:latin, :greek, :cyrillic]

pub fn check_new_name(name: Str) {
  scripts = name.char_list().filter(c => unicode.is_letter(c)).map(c => unicode.script(c))
  if similar_alphabets.count(alphabet => scripts.has(alphabet)) > 1 {
    fail error.bad_request("a name can't mix Latin, Greek and Cyrillic letters", code: "bad_name")
  }
}

// ## Passwords

// server/members applies joining's other rules to every new password, but not this one.
pub fn check_not_name(password: Str, name: Str) {
  if unicode.name_key(password) == unicode.name_key(name)
      or turkish_key(password) == turkish_key(name) {
    fail error.bad_request("the password can't be the member's name", code: "bad_password")
  }
}

// Joining also takes İ and ı for i, which `name_key` doesn't.
fn turkish_key(text: Str) -> Text {
  unicode.name_key(unicode.nfc(text).replace("İ", "i").replace("ı", "i"))
}

// The password that a manager is giving someone. The library refuses it if it has a NUL.
pub fn given_password_in(request: Request) -> Text {
  account.text_if_sent(request, "password")
    else fail error.bad_request("the password is missing", code: "bad_password")
}

// A member's own password, as they sent it. server/members takes only the `sealed` form, which
// can't be read or compared, so this keeps the text too.
pub type OwnPassword { pub readonly sealed: account.Password, spelling: Spelling }

// A member's own password may have a NUL, and the library won't give that as text. No name or given
// password has one, so neither rule below needs its text.
type Spelling = as_hashed(Text) | has_nul

pub fn own_password_in(request: Request, field: Literal) -> OwnPassword {
  // This refuses a bad body or a missing field, so the only 400 that's left is for a NUL.
  sealed = account.password_in(request, field)
  text = account.text_in(request, field) catch error.Error { status: 400, .. } {
    return OwnPassword { sealed, spelling: :has_nul }
  }

  OwnPassword { sealed, spelling: :as_hashed(unicode.nfc(text)) }
}

pub fn OwnPassword.check_not_name(self, name: Str) {
  if @spelling is :as_hashed(text) { check_not_name(text, name) }
}

// Choosing a given password again doesn't replace it, since its giver still knows it.
pub fn OwnPassword.replaces(self, current: OwnPassword) -> Bool { @spelling != current.spelling }
