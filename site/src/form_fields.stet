// The fields of the page's forms. None shows an override of direction, which would turn its text
// backward.
import browser
import editing { Draft }
import ../../share/direction { without_overrides }

// An input and its label. If what's typed is refused, Stet puts the reason after the label, inside
// the div.
pub view Field(label: Str, ...input) {<div><label>{label} <input .../></label></div>}

// Keeps overrides out of what's typed or pasted into any field but a password's.
pub fn drop_typed_overrides() {
  document.on_beforeinput(entry => {
    typed = entry.data else return
    kept = without_overrides(typed)
    if kept == typed or entry.target?.as<HTMLInputElement>()?.type == "password" { return }
    entry.prevent_default()
    _ = document.exec_command(:insert_text, kept)
  })
}

// ## Editing a saved text
// A saved text may have overrides. Its draft keeps them until the field is typed in, so that saving
// the form's other fields doesn't change this one, which could be refused.
//
// Each kind of text has its own type of draft, and Stet has no way to write "a draft of any text".
// So these views read one through TextDraft, and their callers pass `enter={editing.enter}`.

pub trait TextDraft { held(self) -> Str uses nothing }

pub Draft<T, P> is TextDraft {
  fn held(self) -> Str { @text() }
}

pub view DraftField<D: TextDraft + Copy + Owned>(
  label: Str,
  edit draft: D,
  enter: fn(edit D, Str),
  required: Bool = false,
  ...input,
) {
  live shown = without_overrides(@draft.held())

  // A text that's only overrides looks empty, and `required` would have the browser stop its form.
  live hides_overrides = @shown != @draft.held()

  <Field
    label={label}
    value={@shown}
    on.input={@draft = entered(@draft, value, enter)}
    form-part={edit @draft}
    required={required and not @hides_overrides}
    ...
  />
}

pub view DraftTextArea<D: TextDraft + Copy + Owned>(
  label: Str,
  edit draft: D,
  enter: fn(edit D, Str),
) {
  <div>
    <label>
      {label}
      <textarea
        value={without_overrides(@draft.held())}
        on.input={@draft = entered(@draft, value, enter)}
        form-part={edit @draft}
      ></textarea>
    </label>
  </div>
}

fn entered<D>(take draft: D, typed: Str, enter: fn(edit D, Str)) -> D {
  var changed = draft
  enter(edit changed, typed)
  changed
}
