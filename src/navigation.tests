// Rule 26: every tab and link leads to just what it names.
import test_tabs { css }
import server/scenarios
import ./example { quiet_night }
import ./main { play }

with scenarios, test_tabs

test "the Board tab leads from the log to the board" {
  play(() => {
    tab = quiet_night().lead.open_tab("/")
    tab.click("Log")
    tab.click("Board")
    expect tab.address() == "/" and tab.texts(css("h1")) == ["Maintenance board"]
  })
}
