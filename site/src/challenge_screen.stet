// One challenge, from its proposal to its result.
import ../../src/challenges
import ./layout { Shell }
import ./matchup { Matchup, ProgressBadge }
import ./tasting_panel { TastingPanel }

view ChallengeScreen(id: Text) at "/challenges/{id}" in Shell {
  live challenge = await Server.challenges.one(id)
  live title = "{@challenge.challenger.name} vs {@challenge.incumbent.name}"

  <title>{@title}</title>
  <header>
    <hgroup><h1>{@title}</h1><p>"Proposed by {@challenge.proposer}"</p></hgroup>
    <ProgressBadge progress={@challenge.progress}/>
  </header>
  <Matchup challenge={@challenge} is_detailed={true}/>
  if not @challenge.pitch.is_blank() { <blockquote class="typed">{@challenge.pitch}</blockquote> }
  if @challenge.progress is :awaiting_tasting(_) { <TastingPanel challenge={@challenge}/> }
}
