// Who gave each password that its member didn't choose. Its giver can sign in with it, so it ends
// when their role is lowered. The passwords themselves are kept by server/members.
part of state

// `rank` is the giver's at the time.
data GivenPassword { giver: Text, rank: Int }

data GivenPasswordIndexes { giver: store.Index<Text> }

GivenPasswordIndexes is store.Indexes<Text, GivenPassword> {
  fn add_keys(edit self, _member: Text, given: GivenPassword) { @giver.add(given.giver) }
}

// Records that whoever makes this change has given the member their password.
pub fn State.record_given_password(edit self, tx: Tx, member: Str) {
  @given_passwords.put(member, GivenPassword { giver: tx.user_id, rank: tx.role })
}

// For when the member has chosen another password, or has been left with none.
pub fn State.forget_given_password(edit self, member: Str) { @given_passwords.remove(member) }

// The members who still use a password from this giver, in the order that they joined.
pub fn State.given_passwords_by(self, giver: Str) -> List<Text> {
  @given_passwords.all_with_key(it => it.giver, giver).keys()
}
