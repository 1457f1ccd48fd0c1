// The open challenges, and the latest results.
import icons { Icon }
import ../../src/challenges { ChallengeCard }
import ../../src/records
import ./layout { Shell }
import ./matchup { Matchup, ProgressBadge }
import ./record_parts { ResultList }

view ChallengesScreen() at "/challenges" in Shell {
  live open = await Server.challenges.all_open()
  live results = await Server.records.recent_results()

  <title>"Challenges"</title>
  <header>
    <hgroup><h1>"Challenges"</h1><p>"Propose, taste, vote. A tie keeps the incumbent."</p></hgroup>
    <a class="button primary" href="/challenges/new"><Icon name={icons.plus}/>"Propose a dish"</a>
  </header>
  if @open.is_empty() {
    <p class="empty"><Icon name={icons.chef_hat}/>"No dish is being challenged right now."</p>
  } else {
    <div class="open">
      for challenge in @open { <ChallengeLink challenge={challenge}/> }
    </div>
  }
  <section><h2>"Latest results"</h2><ResultList results={@results} has_links={true}/></section>
}

view ChallengeLink(challenge: ChallengeCard) {
  <a class="card stack" href="/challenges/{challenge.id}">
    <Matchup challenge={challenge}/>
    <div class="row">
      <ProgressBadge progress={challenge.progress}/>
      <small class="muted end">"Proposed by {challenge.proposer}"</small>
    </div>
  </a>
}
