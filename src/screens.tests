// Helpers that read the page's screens, and work their controls.
import test_tabs { BrowserTab, css }
import ../share/network { Work }
import ./jobs
import ./team { Team }

// The codes of the jobs that are running, can start and are blocked.
pub fn lanes(tab: BrowserTab) -> List<Text> {
  ["running", "ready", "blocked"].map(lane => tab.texts(css("#{lane} h3 span")).join(" "))
}

// Starts or finishes a job, and confirms it.
pub fn press(tab: BrowserTab, verb: Str, code: Str) {
  tab.click("{verb} {code}")
  tab.click("{verb} job")
}

// Each service that's down, and then what has each of its paths down.
pub fn outages(tab: BrowserTab) -> List<Text> { tab.texts(css("#outages :is(h3, .rung p)")) }

// Adds a job on one link, and returns what its page says of why it can't start.
pub fn refusal_for(team: Team, link: Str) -> List<Text> {
  number = team.ann.send(Server.jobs.add(Work { title: "Dig", links: [team.id(link)] }))
  expect team.start(number) fails e and e.message.contains("is already down")
  team.ann.open_tab("/jobs/{number}").texts(css(".is-blocked p"))
}

pub const only_repairs = "Until it's back, only its links that have an open fault can be worked on."

// The codes of the jobs or faults that a screen is about, whether it's a list or has just one.
pub fn codes_shown(tab: BrowserTab) -> List<Text> { tab.texts(css("td.card-top, h1 span")) }

// Adds a link to a path in a service's form.
pub fn pick(tab: BrowserTab, position: Int, link: Str) {
  tab.type("Links of path {position}", link)
  tab.click(css("[role=option]", text: link))
}

// What the form says beside one of its paths.
pub fn problems(tab: BrowserTab, position: Int) -> List<Text> {
  tab.texts(css(".path-fields:has([aria-label='Links of path {position}']) .field-error"))
}

pub fn not_added(text: Str) -> Text {
  "“{text}” hasn't been added. Pick a link, or clear the text."
}
