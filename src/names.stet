// What people may be called. No two names that are in use may match.
import calls
import server/members { Members }
import ../share/spelling
import ./roles { Role }
import ./state { State }
import ./texts { UserName, check_visible }

// ## Which names are in use, and when two clash

// Whether a saved nomination or ballot is theirs.
pub spec fn has_taken_part(db: State, id: Text) -> Bool {
  any key: (Text, Text) {
    db.books.row(key)?.nominator_id == id or (key.1 == id and db.ballots.row(key) is not none)
  }
}

pub fn participants(db: State) -> Set<Text> {
  claim every id: Text { result.has(id) == has_taken_part(db, id) }

  nominators = db.books.all().values().map(book => book.nominator_id)
  Set.of(nominators + db.ballots.keys_in(:all).map(key => key.1))
}

// Whether they're a reader or a host, even one who's invited or disabled.
pub fn is_in_club(everyone: Members, id: Str) -> Bool {
  claim result == (everyone.get(id) is some(member) and member.role >= Role.reader.rank())

  (everyone.get(id)?.role else Role.newcomer.rank()) >= Role.reader.rank()
}

spec fn uses_name(db: State, everyone: Members, id: Text) -> Bool {
  is_in_club(everyone, id) or has_taken_part(db, id)
}

spec fn goes_by(db: State, everyone: Members, id: Text, name: Text) -> Bool {
  uses_name(db, everyone, id)
    and db.names.row(id) is some(theirs)
    and spelling.key(theirs) == spelling.key(name)
}

// Whether one of these two people could be taken for the other.
pub spec fn clash(db: State, everyone: Members, id: Text, other_id: Text) -> Bool {
  id != other_id
    and uses_name(db, everyone, id)
    and db.names.row(id) is some(name)
    and goes_by(db, everyone, other_id, name)
}

// Whether this matches a name that's in use by anyone but `id`.
pub fn is_taken(db: State, everyone: Members, id: Str, name: Str) -> Bool {
  claim result == any other_id: Text { other_id != id and goes_by(db, everyone, other_id, name) }

  (wanted, took_part) = (spelling.key(name), participants(db))
  db.names.all().to_list().any(((other_id, theirs)) => {
    other_id != id
      and (is_in_club(everyone, other_id) or took_part.has(other_id))
      and spelling.key(theirs) == wanted
  })
}

// ## Giving someone a name

// A name that's saved may be from an earlier version, and not fit this.
pub type NewName = UserName where spelling.is_visible(it)

pub fn entered(name: UserName) -> NewName {
  check_visible<UserName>(name, field: "name")
  name
}

// A person's change of their own name. A newcomer's is never compared with anyone else's, which
// would tell a stranger who's in the club.
pub fn change(edit db: State, everyone: Members, id: Str, name: NewName) {
  claim succeeds
    == if is_in_club(everyone, id) {
      (old db).names.row(id) == name or not is_taken(old db, everyone, id, name)
    } else {
      not has_taken_part(old db, id)
    }

  claim if succeeds { db.names.row(id) == name }

  if is_in_club(everyone, id) { return give(edit db, everyone, id, name) }
  if participants(db).has(id) {
    fail calls.forbidden(
      "Your name is on a nomination or a ballot, so you can't change it until a host lets you in again."
    )
  }

  db.names.put(id, name)
}

// Names someone who's in the club, or is about to be.
pub fn give(edit db: State, everyone: Members, id: Str, name: NewName) {
  // A reader keeps a name that an earlier version saved, even if it matches another.
  if is_in_club(everyone, id) and db.names.get(id) == name { return }

  check_free(db, everyone, id, name)
  db.names.put(id, name)
}

// Sees that a newcomer who's being let in has a name of their own. `other_name` is the host's
// answer to an earlier refusal.
pub fn bring_in(edit db: State, everyone: Members, id: Str, other_name: NewName?) {
  own_name = db.names.get(id) else return
  name = other_name else return check_free(db, everyone, id, own_name)

  // Otherwise a host could put any name on a ballot, by making its reader a newcomer first.
  if participants(db).has(id) and not is_taken(db, everyone, id, own_name) { return }

  give(edit db, everyone, id, name)
}

// The page goes by the code, to ask a host for another name.
fn check_free(db: State, everyone: Members, id: Str, name: Str) {
  if is_taken(db, everyone, id, name) {
    fail calls.invalid(
      "Someone in the club already has that name. Add a surname or an initial.",
      field: "name",
    ).with_code("name_taken")
  }
}

// The first of "Host", "Host 2" and so on that's free. Adding a host mustn't fail for a name, since
// it's how a club that's locked out gets back in.
pub fn for_new_host(db: State, everyone: Members, id: Str) -> NewName {
  var name = "Host", number = 1
  while is_taken(db, everyone, id, name) {
    number += 1
    name = "Host {number}"
  }

  NewName.of(name) else never
}
