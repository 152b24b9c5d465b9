import server/scenarios
import ./main { play }
import ./team { busy_night }
import ./users { invited, signed_in }

with scenarios

test "the team's helpers find the example's links, and see which are down" {
  play(() => {
    team = busy_night()
    _ = team.report("PRE-CAR, MAN-LIV")
    expect team.down() == ["LDS-HUL", "LDS-YRK", "MAN-LIV", "PRE-CAR"]
  })
}

test "only a lead can load the example, and only into a new board" {
  play(() => {
    lead = signed_in("lead")
    expect invited("ann").0.send(Server.example.load()) fails e and e.kind is :forbidden
    lead.send(Server.example.load())
    expect lead.send(Server.example.load()) fails e
      and e.message == "The example can only be loaded into a new board."
  })
}
