// How tasting notes may come and go. `State.rules` holds every change to these.
import ./state { State }

// Nor is a note ever edited, so nobody's words can be changed under their name.
pub fn are_signed_truly(before: State, after: State, user_id: Str) -> Bool {
  after.notes.all_changes(before.notes, (_, old_note, new_note) => {
    note = new_note else return true
    old_note is none and note.author_id == user_id
  })
}

// The one exception is that a withdrawn challenge takes its notes with it.
pub fn are_removed_by_author(before: State, after: State, user_id: Str) -> Bool {
  after.notes.all_changes(before.notes, ((challenge_id, _), old_note, new_note) => {
    is_withdrawn = before.challenges.has(challenge_id) and not after.challenges.has(challenge_id)
    new_note is not none or old_note?.author_id == user_id or is_withdrawn
  })
}

// This has its own fifty, so that a slip in `notes.add`'s limit can't change the rule too.
pub fn are_few(before: State, after: State) -> Bool {
  after.notes.all_changes(before.notes, ((challenge_id, _), _, new_note) => {
    note = new_note else return true
    after.notes.count_by(it => it.author, (challenge_id, note.author_id)) <= 50
  })
}
