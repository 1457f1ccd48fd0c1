// What the crew have to say about a challenge. Unlike a ballot, a note is signed.
import calls
import server/backend { Tx, User }
import server/store
import ./access
import ./account
import ./state { State }

pub type NoteText = Text
  where not it.is_blank() and it.char_count() <= 500, "Write a note of up to 500 characters."

pub data Note { author_id: Text, text: NoteText, written_at: Moment }

// This finds notes by their challenge's id and their author's.
pub data NoteIndexes { author: store.Index<(Text, Text)> }

pub NoteIndexes is store.Indexes<(Text, Text), Note> {
  fn add_keys(edit self, key: (Text, Text), note: Note) { @author.add((key.0, note.author_id)) }
}

// A vote's screen waits for all of its notes, so someone who could write any number could stop it.
const max_per_author = 50

pub data SignedNote { key id: Text, author: Text, text: Text, written_at: Moment, is_mine: Bool }

// The oldest comes first.
export query list(user: User, db: State, challenge_id: Text) -> List<SignedNote> {
  db.notes.all().under(challenge_id).to_list().map(((key, note)) => SignedNote {
    id: key.1,
    author: account.name_of(db, note.author_id),
    text: note.text,
    written_at: note.written_at,
    is_mine: access.is_author(note, user.id),
  })
}

export mutation add(edit db: State, edit tx: Tx, challenge_id: Text, text: NoteText) {
  _ = access.challenge_to_read(db, challenge_id)
  if db.notes.count_by(it => it.author, (challenge_id, tx.user_id)) >= max_per_author {
    fail calls.invalid(
      "You have {max_per_author} notes on this challenge. Delete one to add another."
    )
  }

  id = tx.new_id()
  db.notes.insert((challenge_id, id), Note { author_id: tx.user_id, text, written_at: tx.now })
}

// A note is never edited, so its id is enough to say what the person saw.
export mutation remove(edit db: State, edit tx: Tx, challenge_id: Text, id: Text) {
  note = db.notes.get((challenge_id, id)) else return
  if not access.is_author(note, tx.user_id) { fail calls.forbidden("That isn't your note.") }
  db.notes.remove((challenge_id, id))
}
