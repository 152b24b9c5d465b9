// Rule 26: every tab and link leads to just what it names.
import test_tabs { BrowserTab, css }
import server/scenarios
import ../share/network { Fault, Work }
import ./faults
import ./jobs
import ./main { play }
import ./roles { Role }
import ./screens { codes_shown }
import ./team { quiet_night, Team }
import ./users { invited, renaming }

with scenarios, test_tabs

test "the Board tab leads from the log to the board" {
  play(() => {
    tab = quiet_night().lead.open_tab("/")
    tab.click("Log")
    tab.click("Board")
    expect tab.address() == "/" and tab.texts(css("h1")) == ["Maintenance board"]
  })
}

table Tab  | label: Str | heading: Str {
  board    | "Board"    | "Maintenance board"
  jobs     | "Jobs"     | "Jobs"
  faults   | "Faults"   | "Faults"
  services | "Services" | "Services"
  links    | "Links"    | "Links"
  log      | "Log"      | "Log"
  people   | "People"   | "People"
}

fn current_tabs(tab: BrowserTab) -> List<Text> { tab.texts(css("header nav [aria-current]")) }

// The address of each screen that has tabs, with those that are current on it.
fn screens(role: Role, service_id: Str) -> List<(Text, List<Text>)> {
  for_anyone: List<(Text, List<Text>)> = [
    ("/", ["Board"]),
    ("/#no-spare", ["Board"]),
    ("/jobs", ["Jobs"]),
    ("/jobs/new", ["Jobs"]),
    ("/jobs/1", ["Jobs"]),
    ("/jobs/1/edit", ["Jobs"]),
    ("/faults", ["Faults"]),
    ("/faults/new", ["Faults"]),
    ("/faults/1", ["Faults"]),
    ("/services", ["Services"]),
    ("/services/new", ["Services"]),
    ("/services/{service_id}/edit", ["Services"]),
    ("/links", ["Links"]),
    ("/log", ["Log"]),
    ("/account", []),
  ]

  if role is :lead { for_anyone + [("/people", ["People"])] } else { for_anyone }
}

fn follow(tab: BrowserTab, to: Tab, by_key: Bool) {
  link = css("header nav a", text: to.label)
  if by_key { tab.press_in(link, "enter") } else { tab.click(link) }
  expect tab.texts(css("h1")) == [to.heading] and current_tabs(tab) == [to.label]
}

test "each tab opens its own screen, and Board does from every screen, for every role and device" {
  set_time_limit(5m)
  play(() => {
    (team, role, by_key) = (quiet_night(), each(Role.all), each(false, true))
    _ = team.report("PRE-CAR")
    tab = invited("cy", role).0.open_tab("/")
    tab.resize(each(1280, 390), 800)
    tabs = Tab.all.filter(it => it is not :people or role is :lead)
    expect tab.texts(css("header nav a")) == tabs.map(it => Text(it.label))
    for to in tabs.reversed() { follow(tab, to, by_key) }

    for (address, current) in screens(role, team.find_service("Pennine Bank").0) {
      tab.visit(address)
      expect current_tabs(tab) == current
      follow(tab, :board, by_key)
    }
  })
}

test "a service that's down to its last path leads to all those that have no spare" {
  play(() => {
    team = quiet_night()
    team.start(1)
    tab = invited("cy", :observer).0.open_tab("/")
    expect tab.texts(css(".alert")) == ["Down to their last path: Rail signaling"]
    tab.click(css(".alert a", text: "Rail signaling"))
    expect tab.address() == "/#no-spare"
    expect tab.texts(css("#no-spare :is(h2, h3)"))
      == ["Services with no spare path", "Rail signaling", "Harbor radio"]
  })
}

type Place = title | notes | link | person

// J-1 is running, and with F-1 it blocks J-2. F-2 has been cleared. One thing about J-3 and F-3 is
// called by all of those codes.
fn with_decoys(place: Place) -> Team {
  team = Team()
  _ = team.add_service("Bank", ["A", "B", "C"])
  team.start(team.add_job("A"))
  _ = team.add_job("C")
  _ = team.report("B")
  team.clear(team.report("D"))

  named = Place.all.map(it => Text(if it == place { "As J-1 J-2 F-1 F-2" } else { it.name }))
  [title, notes, link, person] = named else panic("there are four places")
  links: List<Text> = [team.add_link(link)]
  _ = team.lead.send(renaming("lead", person))
  _ = team.lead.send(Server.jobs.add(Work { title, links, notes }))
  _ = team.lead.send(Server.faults.report(Fault { title, links, notes }))
  team
}

// A click needs a link that's the only one with its text, as each is within one of these.
const regions: List<Text> = [
  "h3", ".verdict", ".knock-on", ".deed-added", ".deed-started", ".deed-reported", ".deed-cleared",
]

fn is_coded(label: Str) -> Bool { label.starts_with("J-") or label.starts_with("F-") }

test "every link that names a job or a fault shows just that one, whatever others are called" {
  set_time_limit(2m)
  play(() => {
    team = with_decoys(each(Place.all))
    address = each("/", "/jobs/1", "/jobs/2", "/jobs/2/edit", "/log")
    tab = team.ann.open_tab(address)
    var followed = List<Text>()
    for region in regions {
      for label in tab.texts(css("main {region} a")) {
        tab.click(css("main {region} a", text: label))
        expect codes_shown(tab) == [Text(label.cut(' ').0)]
        tab.visit(address)
        followed.push(label)
      }
    }

    expect not followed.is_empty()
    expect followed.sorted() == tab.texts(css("main a")).filter(label => is_coded(label)).sorted()
  })
}
