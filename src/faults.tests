// These scenes call the server directly, as anyone could.
import tasks
import server/scenarios { anonymous }
import ../share/network
import ./history
import ./jobs
import ./main { play }
import ./team { quiet_night, Team }
import ./users { invited }

with scenarios

test "a report is accepted though it takes a service down, and a running job keeps running" {
  play(() => {
    team = Team()
    _ = team.add_service("Bank", ["A", "B"])
    team.start(team.add_job("A"))
    expect team.report("AB") == 1 and team.report("B") == 2
    expect team.network().outages().size == 1 and team.network().running.has(1)

    team.finish(1)
    expect team.down() == ["A", "B"]
    team.ann.send(Server.faults.clear(1))
    expect team.down() == ["B"]
    team.lead.send(Server.faults.clear(2))
    expect team.down() == []
  })
}

test "an observer or a stranger can't report or clear a fault, and nobody clears one twice" {
  play(() => {
    (team, (cy, _)) = (Team(), invited("cy", :observer))
    (reporting, clearing) =
      (Server.faults.report(team.fault("B")), Server.faults.clear(team.report("A")))
    expect cy.send(reporting) fails e and e.kind is :forbidden
    expect cy.send(clearing) fails e and e.kind is :forbidden
    expect anonymous().send(reporting) fails e and e.kind is :signed_out
    expect anonymous().send(clearing) fails e and e.kind is :signed_out
    expect team.down() == ["A"]

    team.bo.send(clearing)
    expect team.ann.send(clearing) fails e and e.message == "bo has already cleared F-1."
    expect team.clear(2) fails e and e.message == "There's no such fault."
  })
}

test "an open fault keeps its link on the list, and a refused report leaves no trace" {
  play(() => {
    team = quiet_night()
    x = team.add_link("X")
    _ = team.report("X")
    expect team.remove_link("X") fails e
      and e.message == "X can't be removed while it's used by F-1."
    team.clear(1)
    team.remove_link("X")

    // The page can't send these, so they're written by hand.
    logged = team.ann.send(Server.history.log(none))
    for fault in [
      `"title":" ","links":["LDS-YRK"]`,
      `"title":"Cut","links":[]`,
      `"title":"Cut","links":["` + x + `"]`,
      `"title":"Cut","links":["LDS-YRK","LDS-YRK"]`,
      `"title":"` + "a".repeat(101) + `","links":["LDS-YRK"]`,
      `"title":"Cut","links":["LDS-YRK"],"notes":"` + "a".repeat(4_001) + `"`,
    ] {
      expect team.ann.post("/_calls/faults/report", `{"fault":{` + fault + `}}`).status() == 400
    }

    expect team.ann.send(Server.history.log(none)) == logged
    longest = Fault { title: "a".repeat(100), links: ["LDS-YRK"], notes: "a".repeat(4_000) }
    expect team.ann.send(Server.faults.report(longest)) == 2
  })
}

test "a fault that's reported just as a job starts is recorded, and the job is first or refused" {
  play(() => {
    (team, first) = (quiet_night(), each(0, 1))
    starting = Server.jobs.start(team.seen(1))
    reporting = Server.faults.report(Fault { title: "Cut", links: ["PRE-CAR"] })
    replies = simulate(only: [], () => tasks.map_index(2, i => {
      if i == first { team.ann.post_call(starting) } else { team.bo.post_call(reporting) }
    }))

    (start, report, network) = (replies[first], replies[1 - first], team.network())
    deeds = team.bo.send(Server.history.log(none)).entries[..2].map(it => it.deed)
    down = network.outages().values().map(service => Text(service.name))
    expect report.status() == 200 and network.faults.has(1)
    if start.status() == 200 {
      expect network.running.has(1)
        and down == ["Rail signaling"]
        and deeds == [:reported, :started]
    } else {
      expect start.contains("It would cut off Rail signaling: “West” is down for F-1 (Cut).")
      expect network.running.size == 0 and down == [] and deeds == [:reported, :added]
    }
  })
}

test "of two people who clear a fault together, one is refused" {
  play(() => {
    team = Team()
    (clearing, people) = (Server.faults.clear(team.report("A")), [team.ann, team.bo])
    replies = simulate(only: [], () => tasks.map_index(2, i => people[i].post_call(clearing)))
    expect replies.map(reply => reply.status()).sorted() == [200, 400]
  })
}

test "a report that's sent again after a crash or a disk failure is recorded once" {
  play(() => {
    team = Team()
    reporting = Server.faults.report(team.fault("A"))
    same_call = team.ann.with_header("idempotency-key", "report-1")
    _ = simulate(() => same_call.post_call(reporting))
    expect same_call.send(reporting) == 1 and team.network().faults.size == 1
  })
}
