import server/scenarios { TestClient }
import ../share/network { Fault }
import ./account { signed_in }
import ./faults
import ./main { play }
import ./people { invited }
import ./team { Team }

with scenarios

// The example, with no job started. Each of its links has its name for an id.
pub fn quiet_night() -> Team {
  team = Team {
    lead: signed_in("lead"),
    ann: invited("ann").0,
    bo: invited("bo").0,
    link_ids: Map(),
  }

  team.lead.send(Server.example.load())
  team
}

// The example, with Ann running J-1 on LDS-YRK and J-3 on LDS-HUL.
pub fn busy_night() -> Team {
  team = quiet_night()
  team.start(1)
  team.start(3)
  team
}

// Reports a fault on the example's links.
pub fn report(client: TestClient, links: List<Text>, title: Str = "Cut") {
  _ = client.send(Server.faults.report(Fault { title, links }))
}

test "only a lead can load the example, and only into a new board" {
  play(() => {
    lead = signed_in("lead")
    expect invited("ann").0.send(Server.example.load()) fails e and e.kind is :forbidden
    lead.send(Server.example.load())
    expect lead.send(Server.example.load()) fails e
      and e.message == "The example can only be loaded into a new board."
  })
}
