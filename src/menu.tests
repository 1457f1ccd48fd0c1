import test_tabs { open_tab }
import server/scenarios
import ./main { play }

test "a visitor to a new stall is told that it has no menu yet" with scenarios, test_tabs {
  play(() => { expect open_tab("/").is_visible("The menu isn't up yet.") })
}
