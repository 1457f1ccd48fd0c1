// One challenge, from its proposal to its result.
import ../../src/challenges
import ../../src/notes
import ../../src/rolls
import ../../src/voting
import ./layout { Shell }
import ./matchup { Matchup, ProgressBadge }
import ./notes_panel { NotesPanel }
import ./record_parts { challenge_title }
import ./result_panel { ResultPanel }
import ./tasting_panel { TastingPanel }
import ./vote_panel { VotePanel }

view ChallengeScreen(id: Text) at "/challenges/{id}" in Shell {
  live challenge = await Server.challenges.one(id)
  live my_vote = await Server.voting.my_vote(id)
  live voters = await Server.voting.voters(id)
  live candidates = await Server.rolls.left_off(id)
  live written = await Server.notes.list(id)
  live title = challenge_title(@challenge.challenger.name, @challenge.incumbent.name)

  <title>{@title}</title>
  <header>
    <hgroup><h1>{@title}</h1><p>"Proposed by {@challenge.proposer}"</p></hgroup>
    <ProgressBadge progress={@challenge.progress}/>
  </header>
  <Matchup challenge={@challenge} is_detailed={true}/>
  if not @challenge.pitch.is_blank() {
    <blockquote class="typed">"“{@challenge.pitch.trim()}”"</blockquote>
  }
  <div class="columns">
    match @challenge.progress {
      :awaiting_tasting(_) => <TastingPanel challenge={@challenge} candidates={@candidates}/>
      :voting(_) => <VotePanel
        card={@challenge}
        my_vote={@my_vote}
        voters={@voters}
        candidates={@candidates}
      />
      :finished(outcome) => <ResultPanel
        outcome={outcome}
        quorum={@challenge.quorum}
        voters={@voters}
      />
    }
    <NotesPanel challenge_id={id} written={@written}/>
  </div>
}
