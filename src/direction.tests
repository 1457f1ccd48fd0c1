// The order in which names are drawn, when some of them run from right to left.
import test_tabs { BrowserTab, css }
import unicode
import server/scenarios
import ./account { joined, signed_in }
import ./challenges
import ./main { play }
import ./proposals { proposal }
import ./setup { open_stall }

// A tab gives its text in the order that it's stored. This gives the words from left to right, by a
// plain model of Unicode's rules for an English line. A word that runs right to left begins a run,
// which is drawn backward, numbers and all, up to the next English word or isolate.
fn drawn_words(text: Str) -> List<Text> {
  var drawn = List<Text>(), run_start: Int? = none, word = ""
  for c in "{text} ".chars {
    if unicode.script(c) is :latin | :arabic | :hebrew or c.is_digit() {
      word.push_char(c)
      continue
    }

    if word.chars.any(it => unicode.script(it) is :latin) { run_start = none }
    if word.chars.any(it => unicode.script(it) is :arabic | :hebrew) {
      run_start = run_start else drawn.size
    }

    if not word.is_empty() {
      drawn.insert(run_start else drawn.size, replace(edit word, ""))
    }

    if c is '\u{2066}' | '\u{2069}' { run_start = none }
  }

  drawn
}

const laksa = "لقسا"
const satay = "ساتي"
const otak = "اوتق"
const rojak = "روجق"

// Chromium draws it so.
expect drawn_words("“{otak} vs {laksa}”, “{rojak} vs {satay}”.")
  == [otak, "vs", rojak, laksa, "vs", satay]

// Ann proposes the first dish against the second, and the third against the fourth.
fn ask_to_disable_ann(names: [Text]) -> BrowserTab {
  (owner, ann) = (open_stall(names: [copy names[1], copy names[3]]), joined("ann"))
  for pair in names.chunks(2) { _ = ann.send(proposal(pair[0], pair[1])) }
  office = owner.open_tab("/people")
  office.click("Change ann@example.com")
  office.click("Disable")
  office
}

fn drawn_after(tab: BrowserTab, target: Str, opening_words: Str) -> List<Text> {
  drawn_words(tab.texts(target)[0].cut_text(opening_words).1 else panic("it doesn't say that"))
}

test "the question before a disabling pairs dishes that are named in Arabic script"
    with scenarios, test_tabs {
  width = each(1280, 390)
  play(() => {
    office = ask_to_disable_ann([otak, laksa, rojak, satay])
    office.resize(width, 800)
    expect drawn_after(office, css("dialog p"), "go too:")
      == [otak, "vs", laksa, rojak, "vs", satay]
    expect not office.overflows_horizontally(css("dialog"))
    office.click("Disable and withdraw")
    expect office.is_visible("Disabled")
    expect signed_in("owner").send(Server.challenges.all_open()).is_empty()
  })
}
