// How a dish's standing, a challenge and a vote's result are put into words.
import icons { Icon }
import ../../share/singapore
import ../../src/menu { DishCard, Standing }
import ../../src/records { Score, VoteResult }

pub view StandingLine(standing: Standing) {
  match standing {
    :open_to_challenge => <span class="standing muted">
      <Icon name={icons.lock_open}/>"Can be challenged now"
    </span>
    :safe_until(until) => <span class="standing success">
      <Icon name={icons.shield_check}/>"Safe until {singapore.deadline_text(until)}"
    </span>
    :challenged(rival) => <span class="standing warning">
      <Icon name={icons.flame}/>"Challenged by {rival.name}"
    </span>
    :challenging(rival) => <span class="standing warning">
      <Icon name={icons.flame}/>"Challenging {rival.name}"
    </span>
    :off_menu => <span class="standing muted"><Icon name={icons.archive}/>"Off the menu"</span>
  }
}

// Leads one of the crew to what they can do about a dish, if there's anything.
pub view CrewLink(card: DishCard) {
  match card.standing {
    :open_to_challenge => <a
      class="button small"
      href="/challenges/new?against={card.id}"
      aria-label="Challenge {card.name}"
    >
      "Challenge"
    </a>
    :challenged(rival) | :challenging(rival) => <a
      class="button small"
      href="/challenges/{rival.challenge_id}"
      aria-label="Details of {card.name}'s challenge"
    >
      "Details"
    </a>
    else => {}
  }
}

pub view Defenses(count: Int) {
  <span class="defenses" class.muted={count == 0}>
    <Icon name={icons.trophy}/>
    if count == 0 { "No defenses yet" } else { {count.with_noun("defense", "defenses")} }
  </span>
}

// The English "vs" keeps the two names apart even if they run right to left, so a title that stands
// by itself needs no `direction.isolated`.
pub fn challenge_title(challenger: Str, incumbent: Str) -> Text { "{challenger} vs {incumbent}" }

pub fn headline(outcome: VoteResult) -> Text {
  (challenger, incumbent) = (outcome.challenger, outcome.incumbent)
  score = outcome.score else return "No result: too few voted"
  if score.winner is :challenger { return "{challenger} replaced {incumbent}" }
  is_tie = score.tally.challenger == score.tally.incumbent
  "{incumbent} held off {challenger}{if is_tie { " on a tie" } else { "" }}"
}

// The winner's votes come first, as its name does in the headline.
fn score_text(score: Score) -> Text {
  tally = score.tally
  "{max(tally.challenger, tally.incumbent)}–{min(tally.challenger, tally.incumbent)}"
}

// Only the crew can follow a link to a challenge.
pub view ResultList(results: List<VoteResult>, has_links: Bool) {
  if results.is_empty() { <p class="empty">"There are no results yet."</p> }
  <ul class="list results">
    for outcome in results {
      <li>
        if outcome.score is some(score) {
          <span class="score" class.upset={score.winner is :challenger}>{score_text(score)}</span>
        } else {
          <span class="no-score muted"><Icon name={icons.circle_slash}/></span>
        }
        <div>
          <strong>
            if has_links {
              <a href="/challenges/{outcome.challenge_id}">{headline(outcome)}</a>
            } else {
              {headline(outcome)}
            }
          </strong>
          if outcome.score is none {
            <p class="rivals">{challenge_title(outcome.challenger, outcome.incumbent)}</p>
          }
          <small>{singapore.date_text(singapore.date(outcome.finished_at))}</small>
        </div>
      </li>
    }
  </ul>
}
