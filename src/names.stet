// What people may be called.
import calls
import server/members { Members }
import ../share/spelling
import ./state { State, is_in_club }
import ./texts { UserName, check_visible }

// A name that's saved may be from an earlier version, and not fit this.
pub type NewName = UserName where spelling.is_visible(it)

pub fn entered(name: UserName) -> NewName {
  check_visible<UserName>(name, field: "name")
  name
}

// A person's change of their own name. A newcomer's is never compared with anyone else's, which
// would tell a stranger who's in the club.
pub fn change(edit db: State, everyone: Members, id: Str, name: NewName) {
  claim succeeds
    == if is_in_club(everyone, id) {
      (old db).names.row(id) == name or not (old db).is_name_taken(everyone, id, name)
    } else {
      not (old db).has_taken_part(id)
    }

  claim if succeeds { db.names.row(id) == name }

  if is_in_club(everyone, id) { return give(edit db, everyone, id, name) }
  if db.participants().has(id) {
    fail calls.forbidden(
      "Your name is on a nomination or a ballot, so you can't change it until a host lets you in again."
    )
  }

  db.names.put(id, name)
}

// Names someone who's in the club, or is about to be.
pub fn give(edit db: State, everyone: Members, id: Str, name: NewName) {
  // A reader keeps a name that an earlier version saved, even if it matches another.
  if is_in_club(everyone, id) and db.names.get(id) == name { return }

  check_free(db, everyone, id, name)
  db.names.put(id, name)
}

// Sees that a newcomer who's being let in has a name of their own. `other_name` is the host's
// answer to an earlier refusal.
pub fn bring_in(edit db: State, everyone: Members, id: Str, other_name: NewName?) {
  own_name = db.names.get(id) else return
  name = other_name else return check_free(db, everyone, id, own_name)

  // Otherwise a host could put any name on a ballot, by making its reader a newcomer first.
  if db.participants().has(id) and not db.is_name_taken(everyone, id, own_name) { return }

  give(edit db, everyone, id, name)
}

// The page goes by the code, to ask a host for another name.
fn check_free(db: State, everyone: Members, id: Str, name: Str) {
  if db.is_name_taken(everyone, id, name) {
    fail calls.invalid(
      "Someone in the club already has that name. Add a surname or an initial.",
      field: "name",
    ).with_code("name_taken")
  }
}

// The first of "Host", "Host 2" and so on that's free. Adding a host mustn't fail for a name, since
// it's how a club that's locked out gets back in.
pub fn for_new_host(db: State, everyone: Members, id: Str) -> NewName {
  var name = "Host", number = 1
  while db.is_name_taken(everyone, id, name) {
    number += 1
    name = "Host {number}"
  }

  NewName.of(name) else never
}
