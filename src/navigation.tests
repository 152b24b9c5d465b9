// Rule 26: every tab and link leads to just what it names.
import test_tabs { BrowserTab, css }
import server/scenarios
import ./example { quiet_night }
import ./main { play }
import ./people { invited }
import ./roles { Role }

with scenarios, test_tabs

test "the Board tab leads from the log to the board" {
  play(() => {
    tab = quiet_night().lead.open_tab("/")
    tab.click("Log")
    tab.click("Board")
    expect tab.address() == "/" and tab.texts(css("h1")) == ["Maintenance board"]
  })
}

table Tab  | label: Str | heading: Str {
  board    | "Board"    | "Maintenance board"
  jobs     | "Jobs"     | "Jobs"
  faults   | "Faults"   | "Faults"
  services | "Services" | "Services"
  links    | "Links"    | "Links"
  log      | "Log"      | "Log"
  people   | "People"   | "People"
}

fn current_tabs(tab: BrowserTab) -> List<Text> { tab.texts(css("header nav [aria-current]")) }

// The address of each screen that has tabs, with those that are current on it.
fn screens(role: Role, service_id: Str) -> List<(Text, List<Text>)> {
  for_anyone: List<(Text, List<Text>)> = [
    ("/", ["Board"]),
    ("/#no-spare", ["Board"]),
    ("/jobs", ["Jobs"]),
    ("/jobs/new", ["Jobs"]),
    ("/jobs/1", ["Jobs"]),
    ("/jobs/1/edit", ["Jobs"]),
    ("/faults", ["Faults"]),
    ("/faults/new", ["Faults"]),
    ("/services", ["Services"]),
    ("/services/new", ["Services"]),
    ("/services/{service_id}/edit", ["Services"]),
    ("/links", ["Links"]),
    ("/log", ["Log"]),
    ("/account", []),
  ]

  if role is :lead { for_anyone + [("/people", ["People"])] } else { for_anyone }
}

fn follow(tab: BrowserTab, to: Tab, by_key: Bool) {
  link = css("header nav a", text: to.label)
  if by_key { tab.press_in(link, "enter") } else { tab.click(link) }
  expect tab.texts(css("h1")) == [to.heading] and current_tabs(tab) == [to.label]
}

test "each tab opens its own screen, and Board does from every screen, for every role and device" {
  set_time_limit(5m)
  play(() => {
    (team, role, by_key) = (quiet_night(), each(Role.all), each(false, true))
    tab = invited("cy", role).0.open_tab("/")
    tab.resize(each(1280, 390), 800)
    tabs = Tab.all.filter(it => it is not :people or role is :lead)
    expect tab.texts(css("header nav a")) == tabs.map(it => Text(it.label))
    for to in tabs.reversed() { follow(tab, to, by_key) }

    for (address, current) in screens(role, team.find_service("Pennine Bank").0) {
      tab.visit(address)
      expect current_tabs(tab) == current
      follow(tab, :board, by_key)
    }
  })
}
