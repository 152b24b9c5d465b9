// These scenes call the server directly, as anyone could.
import calls { Edit, ExportCall, Seen }
import tasks
import server/scenarios { anonymous }
import ../share/network { Service }
import ../share/samples { service_with }
import ./board
import ./history
import ./jobs
import ./main { play }
import ./services
import ./team { quiet_night, Team }
import ./users { invited }

with scenarios

// Returns why the replacement is refused, once it has seen that the board and the log are the same.
fn refusal(team: Team, replacing: ExportCall<()>) -> Text {
  (board_call, log_call) = (Server.board.current(), Server.history.log(none))
  before = (team.bo.send(board_call), team.bo.send(log_call))
  team.lead.send(replacing) catch e {
    expect (team.bo.send(board_call), team.bo.send(log_call)) == before
    return e.message
  }

  panic("it was accepted")
}

test "a path that has the new link already just loses the old one, which stays on the list" {
  play(() => {
    team = quiet_night()
    mark = team.log_mark()
    team.replace("YRK-NCL", "LDS-YRK")
    expect team.routes("Rail signaling") == ["LDS-YRK", "LDS-MAN MAN-PRE PRE-CAR CAR-NCL"]
    expect team.lines_since(mark) == ["Lead edited Rail signaling"]
    expect team.network().links.has("YRK-NCL")
  })
}

test "it takes two listed links, and a service that uses the old one" {
  play(() => {
    team = quiet_night()
    _ = (team.add_link("X"), team.add_link("Y"))
    (to_y, from_y) = (team.replacing("LDS-YRK", "Y"), team.replacing("Y", "LDS-YRK"))
    team.remove_link("Y")
    removed = "One of those links has been removed. Check them and try again."
    expect refusal(team, team.replacing("LDS-YRK", "LDS-YRK"))
      == "A link can't replace itself. Choose another."
    expect refusal(team, to_y) == removed and refusal(team, from_y) == removed
    seen = Seen.of(team.network().services_using("LDS-YRK"))
    expect refusal(team, Server.services.replace_link("LDS-YRK", "no such link", seen)) == removed
    expect refusal(team, team.replacing("X", "LDS-YRK"))
      == "No service uses X, so there's nothing to change."
  })
}

test "only a lead can replace a link" {
  play(() => {
    team = quiet_night()
    _ = team.add_link("X")
    mark = team.log_mark()
    replacing = team.replacing("LDS-YRK", "X")
    for client in [team.ann, invited("cy", :observer).0] {
      expect client.send(replacing) fails e and e.kind is :forbidden
    }

    expect anonymous().send(replacing) fails e and e.kind is :signed_out
    expect team.lines_since(mark) == []
  })
}

test "it's refused once a service has begun or ceased to use the old link, even if as many do" {
  play(() => {
    team = Team()
    (bank, _) = (team.add_service("Bank", ["A"]), team.add_service("Clinic", ["AB"]))
    replacing = team.replacing("A", "F")
    (ceases, begins) = each((true, false), (false, true), (true, true))
    if ceases {
      team.lead.send(Server.services.remove(bank, Seen.of(team.service("Bank", ["A"]))))
    }

    if begins {
      _ = team.add_service(if ceases { "Bank" } else { "Docks" }, ["A"])
    }

    expect refusal(team, replacing)
      == "A service has begun or ceased to use A, so nothing was changed. Look at the list again."
  })
}

test "any other edit since the lead looked is kept" {
  play(() => {
    team = Team()
    id = team.add_service("Bank", ["AB"])
    replacing = team.replacing("A", "F")
    edited = Service { ..team.service("Savings", ["CA", "D"]), note: "Gold" }
    _ = team.lead.send(Server.services.update(id, Edit.of(team.service("Bank", ["AB"]), edited)))
    team.lead.send(replacing)
    expect team.routes("Savings") == ["C F", "D"] and team.find_service("Savings").1.note == "Gold"
  })
}

test "one service that would have a false spare stops the whole replacement" {
  play(() => {
    team = quiet_night()

    // Rail signaling, which comes first, could take it.
    expect refusal(team, team.replacing("LDS-YRK", "LDS-HUL"))
      == "Ambulance dispatch can't be saved with LDS-HUL: Via York has all the links of Direct, so it isn't a spare."
  })
}

test "one service that would go down stops the whole replacement" {
  play(() => {
    team = Team()
    _ = (team.add_service("Bank", ["A", "B"]), team.add_service("Clinic", ["A", "C"]))
    team.start(team.add_job("CF"))
    _ = team.report("F")
    expect refusal(team, team.replacing("A", "F"))
      == "F is down for J-1 and F-1, so this would cut off Clinic."

    // A link that's down will do, once no service needs it to be up.
    team.finish(1)
    team.replace("A", "F")
    expect team.routes("Bank") == ["F", "B"] and team.routes("Clinic") == ["F", "C"]
  })
}

test "a service that's down can be moved to a link that's down too" {
  play(() => {
    team = quiet_night()
    _ = team.add_link("X")
    _ = team.report("YRK-SCA, X")
    team.replace("YRK-SCA", "X")
    expect team.routes("Harbor radio") == ["X"] and team.network().outages().size == 1
  })
}

test "of a replacement and a start that would cut a service off between them, one is refused" {
  play(() => {
    team = Team()
    _ = team.add_service("Bank", ["A"])
    replacing = team.replacing("A", "F")
    starting = Server.jobs.start(team.seen(team.add_job("F")))
    replies = simulate(only: [], () => tasks.map_index(2, i => {
      if i == 0 { team.lead.post_call(replacing) } else { team.ann.post_call(starting) }
    }))

    expect replies.map(reply => reply.status()).sorted() == [200, 400]
    expect team.network().outages().size == 0
  })
}

test "of two leads who replace a link together, one moves every service" {
  play(() => {
    team = Team()
    _ = (team.add_service("Bank", ["A"]), team.add_service("Clinic", ["A"]))
    leads = [team.lead, invited("di", :lead).0]
    asked = [team.replacing("A", "E"), team.replacing("A", "F")]
    replies = simulate(only: [], () => tasks.map_index(2, i => leads[i].post_call(asked[i])))
    expect replies.count(reply => reply.status() == 200) == 1
    winner: Text = if replies[0].status() == 200 { "E" } else { "F" }
    expect team.routes("Bank") == [winner] and team.routes("Clinic") == [winner]
  })
}

test "a crash or a disk failure leaves every service moved or none, and a retry moves each once" {
  play(() => {
    team = quiet_night()
    _ = team.add_link("NEW")
    mark = team.log_mark()
    replacing = team.replacing("LDS-YRK", "NEW")
    same_call = team.lead.with_header("idempotency-key", "replace-1")
    _ = simulate(() => same_call.post_call(replacing))
    unmoved = team.network().services_using("LDS-YRK")
    expect (unmoved.size, team.lines_since(mark).size) is (2, 0) | (0, 2)

    same_call.send(replacing)
    expect team.lines_since(mark)
      == ["Lead edited Ambulance dispatch", "Lead edited Rail signaling"]
  })
}

test "a replacement names an old service that has a hidden character in a name" {
  var network = Network {}
  network.services["bank"] = service_with("Bank\u{2800}", ["a", "b"])
  expect services_after_replacement(network, "a", "c") fails e
    and e.message == "Bank\u{2800} has a hidden character in a name. Edit that service first."
}
