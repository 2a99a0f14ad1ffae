// The form in which an angler keeps the secrets of a catch.
import editing { Draft }
import icons { Icon }
import widgets/toasts
import ../../src/notes
import ../../src/rows { Remark }

pub view PrivateNote(derby_id: Str, id: Str, note: Remark) {
  var draft = Draft.of(note)

  <form
    class="card"
    edits={edit @draft}
    key={id}
    on.submit={
      await Server.notes.save(derby_id, id, form)
      toasts.show("Your note is saved.", kind: :success)
    }
  >
    <h2 class="row"><Icon name={icons.lock}/>"Your secret"</h2>
    <p class="muted">
      "Nobody else can read this, not even an organizer. It doesn't affect the vouching."
    </p>
    <textarea
      aria-label="Private note"
      placeholder="The spot, the depth, the lure…"
      value={edit @draft}
    ></textarea>
    <div><button>"Save note"</button></div>
  </form>
}
