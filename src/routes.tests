// Plays generated seasons against the server and against a plain model, which must agree on what's
// refused and on what the public sees.
import server/scenarios { TestClient, anonymous, wait }
import ./account { joined, signed_in }
import ./challenge { Side }
import ./main { play }
import ./proposals { day }
import ./setup { open_stall, plain_listing }
import ./voting { decide }

// With few dishes, steps often collide.
type Number = Int where 0 <= it <= 4

// Sixteen days never lands on the very end of a rest, which state.tests covers.
type Step = propose(Number, Number) | withdraw | vote(Side, Side) | skip_16_days

data Model {
  on_menu: List<Int> = [0, 1],
  open: List<(Int, Int, Text)> = [],  // the challenger, the incumbent and the challenge's id
  defenses: List<Int> = [0, 0, 0, 0, 0],
  safe_before: List<Int> = [0, 0, 0, 0, 0],
  today: Int = 0,
}

test "the server agrees with a plain model over a season" (steps: [Step; 24]) with scenarios {
  set_time_limit(5m)
  play(() => {
    var crew = [open_stall(names: ["0", "1"]), joined("ann")], model = Model {}
    for step in steps {
      match step {
        :propose(challenger, incumbent) => model.propose(crew[1], challenger, incumbent)
        :withdraw => if model.open.pop() is some((_, _, id)) {
          crew[1].send(Server.proposals.withdraw(id))
        }
        :vote(first, second) => model.vote(crew, first, second)
        :skip_16_days => {
          wait(24h * 16, jumps: 2)
          model.today += 16
          crew = [signed_in("owner"), signed_in("ann")]
        }
      }

      model.check_menu()
    }
  })
}

fn Model.can_be_challenged(self, dish: Int) -> Bool {
  @on_menu.has(dish) and @today >= @safe_before[dish] and not @open.any(it => it.1 == dish)
}

fn Model.propose(edit self, person: TestClient, challenger: Int, incumbent: Int) {
  tasting_on = day("2027-03-02").plus_days(@today) else panic("that's within range")
  against = id_of(incumbent) else "missing"
  call = if id_of(challenger) is some(known) {
    Server.proposals.comeback(against, known, "", tasting_on)
  } else {
    Server.proposals.new_dish(against, "{challenger}", plain_listing, "", tasting_on)
  }

  is_free = not @on_menu.has(challenger) and not @open.any(it => it.0 == challenger)
  if is_free and @can_be_challenged(incumbent) {
    @open.push((challenger, incumbent, person.send(call)))
  } else {
    expect person.send(call) fails e and e.kind is :invalid
  }
}

fn Model.vote(edit self, crew: [TestClient], first: Side, second: Side) {
  (challenger, incumbent, id) = @open.pop() else return
  crew[0].send(Server.voting.open_vote(id))
  decide(crew, id, [first, second])
  if first is :challenger and second is :challenger {
    @on_menu = @on_menu.map(dish => if dish == incumbent { challenger } else { dish })
  } else {
    @defenses[incumbent] += 1
    @safe_before[incumbent] = @today + 30
  }
}

fn Model.check_menu(self) {
  cards = anonymous().send(Server.menu.items())
  expect cards.map(card => "{card.name} {card.defenses} {card.standing is :open_to_challenge}")
    == @on_menu.map(dish => "{dish} {@defenses[dish]} {@can_be_challenged(dish)}")
}

fn id_of(dish: Int) -> Text? {
  anonymous().send(Server.records.all_dishes()).first_where(card => card.name == "{dish}")?.id
}
