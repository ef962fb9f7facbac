// The kinds of text that people type, and what each is refused for.
import calls
import json { Json }
import ../share/spelling

// A form shows the message that follows each `where`.
pub type UserName = Text
  where not it.is_blank() and it.char_count() <= 100, "Enter a name of up to 100 characters."

pub type SeasonName = Text
  where not it.is_blank() and it.char_count() <= 60, "Enter a name of up to 60 characters."

pub type Title = Text
  where not it.is_blank() and it.char_count() <= 150, "Enter a title of up to 150 characters."

pub type Author = Text
  where not it.is_blank() and it.char_count() <= 100, "Enter an author of up to 100 characters."

pub type Pitch = Text where it.char_count() <= 500, "Keep it to 500 characters."
pub type Place = Text where it.char_count() <= 120, "Keep it to 120 characters."

pub type Reason = Text
  where not it.is_blank() and it.char_count() <= 200, "Enter a reason of up to 200 characters."

// Refuses a text that can't be seen, in the words that its type has for a blank one. This isn't in
// the types' own `where`, since an invisible one that an earlier version saved still has to load.
pub fn check_visible<Kind: Json + Owned>(text: Str, field: Str) {
  claim succeeds == spelling.is_visible(text)

  if not spelling.is_visible(text) { fail calls.invalid(refusal_of_blank<Kind>, field: field) }
}

// A `where` has to spell its message out, so the build gets it from there, by offering a blank.
const refusal_of_blank<Kind: Json + Owned>: Text = offer_blank<Kind>()

fn offer_blank<Kind: Json + Owned>() -> Text {
  _ = json.decode<Kind>(`""`) catch refusal { return "{refusal.reason}" }
  panic("this kind of text may be blank, so it needn't be visible")
}
