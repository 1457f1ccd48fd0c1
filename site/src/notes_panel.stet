// A challenge's tasting notes.
import avatar { Avatar }
import icons { Icon }
import widgets/dialog
import ../../share/singapore
import ../../src/notes { SignedNote }
import ./direction { isolated }

pub view NotesPanel(challenge_id: Text, written: List<SignedNote>) {
  <div class="card stack">
    <h2>"Tasting notes"</h2>
    if written.is_empty() {
      <p class="muted">"Too salty? Too slow for the lunch rush? The crew will see your name."</p>
    } else {
      <ul class="list notes">
        for note in written { <NoteRow challenge_id={challenge_id} note={note}/> }
      </ul>
    }
    <form
      on.submit={
        await Server.notes.add(challenge_id, form)
        form.reset()
      }
    >
      <div>
        <textarea
          name="text"
          aria-label="Your note"
          placeholder="Your note"
          rows="2"
          required
        ></textarea>
      </div>
      <footer><button>"Add note"</button></footer>
    </form>
  </div>
}

view NoteRow(challenge_id: Text, note: SignedNote) {
  <li>
    <Avatar name={note.author}/>
    <div>
      <p class="typed">{note.text}</p>
      <small>
        "{isolated(note.author)}, "
        <time datetime="{note.written_at}">{singapore.time_text(note.written_at)}</time>
      </small>
    </div>
    if note.is_mine {
      <button
        class="ghost icon"
        aria-label="Delete “{note.text}”"
        on.click={
          if await dialog.confirm("Delete your note?", accept: "Delete", is_destructive: true) {
            await Server.notes.remove(challenge_id, note.id)
          }
        }
      >
        <Icon name={icons.x}/>
      </button>
    }
  </li>
}
