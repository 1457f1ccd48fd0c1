// An owner's form for adding one of the crew to an open vote's roll.
import ../../src/rolls { Colleague }

pub view AddTaster(id: Text, candidates: List<Colleague>) {
  <form
    on.submit={
      await Server.rolls.add(id, form)
      form.reset()
    }
  >
    <label>
      "Someone else who tasted both"
      <select name="taster_id" aria-label="Someone else who tasted both" required>
        <option value="">"Choose one of the crew"</option>
        for person in candidates { <option value={person.id}>{person.name}</option> }
      </select>
      <small>"Nobody can be taken off the roll again."</small>
    </label>
    <footer><button>"Add to the roll"</button></footer>
  </form>
}
