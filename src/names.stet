// What people may be called.
import calls
import ../share/spelling
import ./state { UserName }

// A name that's saved may be from an earlier version, and not fit this.
pub type NewName = UserName where spelling.is_visible(it)

// Refuses a name that can't be seen, in the words that UserName has for a blank one.
pub fn entered(name: UserName) -> NewName {
  NewName.of(name) else fail calls.invalid("Enter a name of up to 100 characters.", field: "name")
}
