// Who has voted, while a vote is open and once it's over.
import avatar { Avatar }
import icons { Icon }
import ../../src/challenges { Quorum }
import ../../src/voting { Voter }

pub fn turnout_text(voters: [Voter], quorum: Quorum?) -> Text {
  turnout: Text = "{voters.count(voter => voter.has_voted)} of {voters.size} voted"
  if quorum?.needed is some(needed) { "{turnout}, {needed} needed" } else { turnout }
}

pub view VoterList(voters: List<Voter>, is_over: Bool = false) {
  // An icon is borrowed, so as a live value it would panic when the server draws this.
  no_ballot = if is_over { icons.minus } else { icons.hourglass }

  <ul class="voters">
    for voter in voters {
      <li class={if voter.has_voted { "voted" } else { "awaited" }}>
        <Avatar name={voter.name}/>
        <span class="voter">{voter.name}</span>
        <Icon name={if voter.has_voted { icons.check } else { no_ballot }} class="mark"/>
        <span class="sr-only">
          if voter.has_voted {
            "has voted"
          } else if is_over {
            "didn't vote"
          } else {
            "hasn't voted"
          }
        </span>
      </li>
    }
  </ul>
}
