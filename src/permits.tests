import test_tabs { open_tab }
import server/scenarios
import ./main { play }

with scenarios

test "a new server has no permits" with test_tabs {
  play(() => {
    expect open_tab("/").is_visible("No permits are listed yet.")
  })
}
