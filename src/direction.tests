// The order in which names are drawn, when some of them run from right to left.
import calls { Edit }
import test_tabs { BrowserTab, css }
import unicode
import server/scenarios
import ./account
import ./challenges
import ./helpers { choose_change, id_of, joined, open_stall, proposal, signed_in }
import ./main { play }
import ./notes
import ./voting

// A tab gives its text in the order that it's stored. This gives the words from left to right, by a
// plain model of Unicode's rules for an English line. A word that runs right to left begins a run,
// which is drawn backward, numbers and all, up to the next English word or isolate.
fn drawn_words(text: Str) -> List<Text> {
  var drawn = List<Text>(), run_start: Int? = none, word = ""
  for c in "{text} ".chars {
    if unicode.script(c) is :latin | :arabic | :hebrew or c.is_digit() {
      word.push_char(c)
      continue
    }

    if word.chars.any(it => unicode.script(it) is :latin) { run_start = none }
    if word.chars.any(it => unicode.script(it) is :arabic | :hebrew) {
      run_start = run_start else drawn.size
    }

    if not word.is_empty() {
      drawn.insert(run_start else drawn.size, replace(edit word, ""))
    }

    if c is '\u{2066}' | '\u{2069}' { run_start = none }
  }

  drawn
}

const laksa = "لقسا"
const satay = "ساتي"
const otak = "اوتق"
const rojak = "روجق"

// Chromium draws it so.
expect drawn_words("“{otak} vs {laksa}”, “{rojak} vs {satay}”.")
  == [otak, "vs", rojak, laksa, "vs", satay]

// Ann proposes the first dish against the second, and the third against the fourth.
fn ask_to_disable_ann(names: [Text]) -> BrowserTab {
  (owner, ann) = (open_stall(names: [copy names[1], copy names[3]]), joined("ann"))
  for pair in names.chunks(2) { _ = ann.send(proposal(pair[0], pair[1])) }
  office = owner.open_tab("/people")
  choose_change(office, "ann", "Disable")
  office
}

fn drawn_after(tab: BrowserTab, target: Str, opening_words: Str) -> List<Text> {
  drawn_words(tab.texts(target)[0].cut_text(opening_words).1 else panic("it doesn't say that"))
}

test "the question before a disabling pairs dishes that are named in Arabic script"
    with scenarios, test_tabs {
  width = each(1280, 390)
  play(() => {
    office = ask_to_disable_ann([otak, laksa, rojak, satay])
    office.resize(width, 800)
    expect drawn_after(office, css("dialog p"), "go too:")
      == [otak, "vs", laksa, rojak, "vs", satay]
    expect not office.overflows_horizontally(css("dialog"))
    office.click("Disable and withdraw")
    expect office.is_visible("Disabled")
    expect signed_in("owner").send(Server.challenges.all_open()).is_empty()
  })
}

// ## Any name, in any sentence

// Each name has to be drawn as it is by itself, and just where an English one would be.
fn expect_names_in_place(tab: BrowserTab, names: [Text]) {
  for text in tab.texts(css("h1, h2, h3, p, small, strong, .standing")) {
    var in_english = copy text
    for i, name in names { in_english = in_english.replace(name, " Name{i} ") }
    expected = drawn_words(in_english).flat_map(word => {
      drawn_words(if word.strip_prefix("Name")?.to_int() is some(i) { names[i] } else { word })
    })

    expect (text, drawn_words(text)) == (text, expected)
  }
}

test "no name is drawn out of its place, or takes another's words or a number with it"
    with scenarios, test_tabs {
  set_time_limit(2m)
  shape = each("لقسا#", "לקסה#", "2 لقسا#", "لقسا# 2", "لقسا# Special ساتي", "Mee لقسا#")
  names =
    ["ب", "ت", "ج", "د", "ر", "س", "ع", "ف", "م", "ن"].map(letter => shape.replace("#", letter))
  play(() => {
    crew_names: List<Text> = ["ann", "bo", "cy", "di", "ed", "fi"]
    office = ask_to_disable_ann(names[..4])
    expect_names_in_place(office, names)
    office.click("Cancel")

    owner = signed_in("owner")
    for i, name in crew_names {
      person = if name == "ann" { signed_in(name) } else { joined(name) }
      _ = person.send(Server.account.rename(Edit.of(name, names[4 + i])))
    }

    // Two of those on the roll don't vote, and two of the crew are left off it.
    id = copy owner.send(Server.challenges.all_open())[0].id
    roll = ["owner", "ann", "bo", "cy", "di"].map(name => id_of(owner, name))
    owner.send(Server.voting.open_vote(id, roll))
    for name in ["owner", "ann", "bo"] { signed_in(name).send(Server.voting.cast(id, :challenger)) }
    signed_in("ann").send(Server.notes.add(id, "Shiok!"))
    office.visit("/challenges/{id}")
    office.click("Close the vote")
    expect_names_in_place(office, names)
    office.click("Close and count")
    for address in ["/challenges/{id}", "/challenges", "/challenges/new", "/dishes", "/"] {
      office.visit(address)
      expect_names_in_place(office, names)
    }
  })
}
