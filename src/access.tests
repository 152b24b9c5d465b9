import calls { Seen }
import json
import server/access_test { Customer }
import server/scenarios { TestClient, anonymous }
import server/two_worlds
import ../share/network { Fault, Link, Path, Service, Work }
import ./faults
import ./jobs
import ./links
import ./main { play }
import ./services
import ./example
import ./team { seen_by }
import ./users { invited, signed_in }
import ./people

// This finds each export by itself, and fails if a visitor, someone who has left or a lower role
// can use what isn't for them. Everyone works on the one network, so its routes are listed as
// shared.
test "each route refuses those that it isn't for" with scenarios {
  set_time_limit(5m)
  access_test.run(play, set_up_users, [
    :shared("/_calls/reset/*"),
    :shared("/_calls/board/*"),
    :shared("/_calls/faults/*"),
    :shared("/_calls/history/*"),
    :shared("/_calls/jobs/*"),
  ])
}

// This plays a scene twice, changing only a secret, and fails if any route then sends an outsider
// something different.
test "only a lead can tell what someone's email address is" with scenarios {
  set_time_limit(5m)
  two_worlds.run(play, worlds => {
    (lead, (bo, _)) = (signed_in("lead"), invited("bo"))
    _ = worlds.secretly_either(
      owner: lead,
      outsiders: [bo, anonymous()],
      () => lead.post_call(Server.people.invite("Ann", "ann@example.com", :engineer)),
      () => lead.post_call(Server.people.invite("Ann", "amy@example.com", :engineer)),
    )

    for outsider in [bo, anonymous()] { ask_to_replace(outsider, "a link") }
  })
}

test "a visitor or someone who has left can't tell that a link exists" with scenarios {
  set_time_limit(5m)
  two_worlds.run(play, worlds => {
    (lead, (leaver, leaver_id)) = (signed_in("lead"), invited("bo", :lead))
    lead.send(Server.people.set_disabled(leaver_id, true))
    added = worlds.secretly(
      owner: lead,
      outsiders: [leaver, anonymous()],
      () => lead.post_call(Server.links.add(Link { name: "Leeds-York" })),
    )

    // A lead would be told whether the board is new.
    for outsider in [leaver, anonymous()] { _ = outsider.post_call(Server.example.load()) }

    // A lead would be told whether the link is on the list.
    id = json.decode<Text>(added.body)
    for outsider in [leaver, anonymous()] { ask_to_replace(outsider, id) }
  })
}

// two_worlds can't make up this call's arguments by itself.
fn ask_to_replace(outsider: TestClient, link_id: Text) {
  _ = outsider.post_call(Server.services.replace_link(link_id, link_id, Seen.of(Set<Text>())))
}

// These list what's allowed, so that a route that's added later has to refuse them too.
const for_anyone = "/_calls/account/sign_in /_calls/reset/* /_calls/session /_calls/sign_out"
const for_reading = "/_calls/board/* /_calls/history/*"
const not_for_visitors = "/_calls/* except {for_anyone}"
const not_for_observers = "/_calls/* except {for_anyone} /_calls/account/* {for_reading}"

// This is called for each of two engineers, on one server.
fn set_up_users(name: Str) -> Customer {
  (engineer, signed_out, lead) = (invited(name).0, invited("old-{name}").0, signed_in("lead"))
  expect signed_out.post("/_calls/sign_out", "").status() == 204
  (observer, _) = invited("watching-{name}", :observer)
  (leaver, leaver_id) = invited("left-{name}", :lead)
  _ = leaver.send(Server.links.add(Link { name: "{name} spur" }))  // for them to lose access to
  add_records(name, lead, engineer)
  Customer {
    people: [engineer],
    staff: [copy lead],
    staff_only: ["/_calls/people/*", "/_calls/links/*", "/_calls/services/*", "/_calls/example/*"],
    refused: [(signed_out, not_for_visitors), (observer, not_for_observers)],
    leavers: [(leaver, lead.new_call(Server.people.set_disabled(leaver_id, true)))],
  }
}

// Gives each route something to work on: a service, and jobs and faults that are open and done.
fn add_records(name: Str, lead: TestClient, engineer: TestClient) {
  paths = List.filled_by(2, id => {
    link_id = lead.send(Server.links.add(Link { name: "{name} link {id}" }))
    Path { id, name: "{name} path {id}", links: [link_id] }
  })

  adding = Server.jobs.add(Work { title: "{name} job", links: paths[0].links })
  finished = engineer.send(adding)
  lead.send(Server.jobs.start(seen_by(lead, finished)))
  engineer.send(Server.jobs.take_over(seen_by(engineer, finished)))
  engineer.send(Server.jobs.finish(seen_by(engineer, finished)))
  _ = engineer.send(adding)
  engineer.send(Server.jobs.start(seen_by(engineer, engineer.send(adding))))

  reporting = Server.faults.report(Fault { title: "{name} fault", links: paths[0].links })
  engineer.send(Server.faults.clear(engineer.send(reporting)))
  _ = engineer.send(reporting)

  // This only works once, so it has to come last for the test to try it as other people.
  _ = lead.send(Server.services.add(Service { name, paths }))
}
