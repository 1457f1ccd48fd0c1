// A challenge's two dishes, face to face, and how far it has got.
import ../../src/challenges { ChallengeCard, Progress }
import ../../src/menu { DishCard }
import ./dish_parts { DishPicture }

pub view Matchup(challenge: ChallengeCard, is_detailed: Bool = false) {
  <div class="matchup" class.detailed={is_detailed}>
    <Corner title="Challenger" card={challenge.challenger} is_detailed={is_detailed}/>
    <span class="versus">"vs"</span>
    <Corner title="Incumbent" card={challenge.incumbent} is_detailed={is_detailed}/>
  </div>
}

view Corner(title: Str, card: DishCard, is_detailed: Bool) {
  <div class="corner">
    <span class="caption">{title}</span>
    <DishPicture picture={card.listing.picture} class="food"/>
    if is_detailed {
      <a class="name" href="/dishes/{card.id}">{card.name}</a>
      <strong>"${card.listing.price}"</strong>
      <span class="description">{card.listing.description}</span>
    } else {
      <span class="name">{card.name}</span>
    }
  </div>
}

pub view ProgressBadge(progress: Progress) {
  <span class="badge {tone(progress)}">{label(progress)}</span>
}

fn label(progress: Progress) -> Text {
  match progress {
    :awaiting_tasting(days) if days < 0 => "Tasting overdue"
    :awaiting_tasting(0) => "Tasting today"
    :awaiting_tasting(1) => "Tasting tomorrow"
    :awaiting_tasting(days) => "Tasting in {days} days"
    :voting(:awaited) => "Needs your vote"
    :voting(:voted) => "You've voted"
    :voting(:off_roll) => "Being voted on"
    :finished(outcome) => if outcome.score is none { "No result" } else { "Closed" }
  }
}

fn tone(progress: Progress) -> Literal {
  match progress {
    :awaiting_tasting(days) if days <= 0 => "warning"
    :voting(:awaited) => "primary"
    :voting(:voted) => "success"
    else => ""
  }
}
