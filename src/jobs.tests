// These scenes call the server directly, as anyone could.
import tasks
import server/scenarios { anonymous, wait }
import ../share/network { Work }
import ./main { play, restart }
import ./team { Team }
import ./services
import ./users { invited, renaming }

with scenarios

test "a job on a service's last path waits until another path is back" {
  play(() => {
    team = Team()
    _ = team.add_service("Bank", ["AB", "CD"])
    (first, second) = (team.add_job("A"), team.add_job("D"))
    team.start(first)
    expect team.start(second) fails e
      and e.message
        == "J-2 can't start. It would cut off Bank: “via AB” is down for J-1 (Work on A)."
    team.finish(first)
    team.start(second)
    expect team.down() == ["D"]
  })
}

test "a link stays down until the last job on it has finished, through a restart and a day" {
  play(() => {
    team = Team()
    _ = team.add_service("Bank", ["A", "C"])
    (first, second, other) = (team.add_job("AB"), team.add_job("A"), team.add_job("C"))
    team.start(first)
    team.start(second)
    team.finish(first)
    restart()
    wait(24h)
    expect team.down() == ["A"]
    expect team.start(other) fails e and e.message.ends_with("is down for J-2 (Work on A).")
    team.finish(second)
    team.start(other)
  })
}

test "three people press Start together on a service's three paths, and just two jobs start" {
  play(() => {
    team = Team()
    _ = team.add_service("Bank", ["A", "B", "C"])
    starts = ["A", "B", "C"].map(link => Server.jobs.start(team.seen(team.add_job(link))))
    people = [team.ann, team.bo, team.lead]
    replies = simulate(only: [], () => tasks.map_index(3, i => people[i].post_call(starts[i])))
    expect replies.count(reply => reply.status() == 200) == 2
    expect replies.count(reply => reply.contains("It would cut off Bank")) == 1
    expect team.down().size == 2
  })
}

test "the second person to start the same job is told who has it" {
  play(() => {
    team = Team()
    seen = team.seen(team.add_job("A"))
    team.bo.send(Server.jobs.start(seen))
    expect team.ann.send(Server.jobs.start(seen)) fails e
      and e.message == "bo is already running J-1."
  })
}

test "a start that's sent again after a crash or a disk failure still succeeds, once" {
  play(() => {
    team = Team()
    starting = Server.jobs.start(team.seen(team.add_job("A")))
    same_call = team.ann.with_header("idempotency-key", "start-1")
    _ = simulate(() => same_call.post_call(starting))
    same_call.send(starting)
    expect team.down() == ["A"]
  })
}

test "only the engineer who started a job, or a lead, can finish it" {
  play(() => {
    team = Team()
    number = team.add_job("A")
    expect team.finish(number) fails e and e.message == "J-1 hasn't started yet."
    team.bo.send(Server.jobs.start(team.seen(number)))
    expect team.finish(number) fails e
      and e.message == "J-1 is bo's job, so only they or a lead can do that."

    finishing = Server.jobs.finish(team.seen(number))
    team.lead.send(finishing)
    expect team.bo.send(finishing) fails e and e.message == "J-1 has already finished."
  })
}

test "an observer only watches, and a stranger can't do even that" {
  play(() => {
    (team, (observer, _)) = (Team(), invited("cy", :observer))
    starting = Server.jobs.start(team.seen(team.add_job("A")))
    expect observer.send(Server.board.current()).jobs[0].allowed.is_empty()
    expect observer.send(starting) fails e and e.kind is :forbidden
    expect observer.send(Server.jobs.add(team.work("A"))) fails e and e.kind is :forbidden
    expect anonymous().send(starting) fails e and e.kind is :signed_out
    expect anonymous().send(Server.board.current()) fails e and e.kind is :signed_out
  })
}

test "a lead can't leave a service with no working path, or remove a link that a job needs" {
  play(() => {
    team = Team()
    team.start(team.add_job("A"))
    _ = team.add_job("AB")
    expect team.add_service("Bank", ["AB", "AC"]) fails e
      and e.message.starts_with("Running jobs have every one of those paths down.")
    expect team.remove_link("A") fails e
      and e.message == "A can't be removed while it's used by J-1 and J-2."
  })
}

test "a job that has been edited isn't started from a screen that shows its old links" {
  play(() => {
    team = Team()
    as_it_was = team.seen(team.add_job("A"))
    _ = team.ann.send(Server.jobs.update(1, Edit.of(team.work("A"), team.work("B"))))
    expect team.bo.send(Server.jobs.start(as_it_was)) fails e and e.code == "changed_elsewhere"
    team.bo.send(Server.jobs.start(team.seen(1)))
    expect team.down() == ["B"]
  })
}

test "a job that has been edited isn't started unseen, even if it was edited back" {
  play(() => {
    team = Team()
    as_it_was = team.seen(team.add_job("A"))
    _ = team.ann.send(Server.jobs.update(1, Edit.of(team.work("A"), team.work("B"))))
    _ = team.ann.send(Server.jobs.update(1, Edit.of(team.work("B"), team.work("A"))))
    expect team.bo.send(Server.jobs.start(as_it_was)) fails e and e.code == "changed_elsewhere"
  })
}

test "the same links in another order are saved with any other change, and refused if one repeats" {
  play(() => {
    team = Team()
    as_it_was = team.seen(team.add_job("AB"))
    was = as_it_was.value.work
    repeating = Edit.of(was, Work { ..was, links: team.ids("BAB") })
    expect team.ann.send(Server.jobs.update(1, repeating)) fails e
      and e.message == "The same link is listed twice."

    turned = Work { ..was, links: team.ids("BA") }
    now = each(
      Work { ..turned, title: "Dig" },
      Work { ..turned, minutes: 5 },
      Work { ..turned, notes: "Dig" },
    )
    _ = team.ann.send(Server.jobs.update(1, Edit.of(was, now)))
    expect team.seen(1).value.work == now
    expect team.bo.send(Server.jobs.start(as_it_was)) fails e and e.code == "changed_elsewhere"
  })
}

test "a job that has changed hands isn't finished unseen, even if its engineer's name is the same" {
  play(() => {
    team = Team()
    team.start(team.add_job("A"))
    as_it_was = team.seen(1)
    _ = team.lead.send(renaming("ann", "annie"))
    _ = team.lead.send(renaming("bo", "ann"))
    team.bo.send(Server.jobs.take_over(team.seen(1)))
    expect team.lead.send(Server.jobs.finish(as_it_was)) fails e and e.code == "changed_elsewhere"
  })
}

test "a job still starts if its engineer has only been renamed" {
  play(() => {
    team = Team()
    as_it_was = team.seen(team.add_job("A"))
    _ = team.lead.send(renaming("ann", "annie"))
    team.bo.send(Server.jobs.start(as_it_was))
    expect team.down() == ["A"]
  })
}

test "a job can only be edited or canceled while it waits, by whoever added it or a lead" {
  play(() => {
    team = Team()
    canceling = Server.jobs.cancel(team.seen(team.add_job("A")))
    editing = Server.jobs.update(1, Edit.of(team.work("A"), team.work("B")))
    expect team.bo.send(editing) fails e and e.kind is :forbidden
    expect team.bo.send(canceling) fails e and e.kind is :forbidden

    team.start(1)
    expect team.lead.send(editing) fails e and e.message == "ann is already running J-1."
    expect team.lead.send(canceling) fails e and e.message == "ann is already running J-1."

    second = team.seen(team.add_job("B"))
    team.lead.send(Server.jobs.cancel(second))
    expect team.ann.send(Server.jobs.start(second)) fails e
      and e.message == "J-2 has been canceled."
  })
}

test "whoever takes over a running job is then the one to finish it" {
  play(() => {
    team = Team()
    team.start(team.add_job("A"))
    team.bo.send(Server.jobs.take_over(team.seen(1)))
    expect team.finish(1) fails e and e.kind is :forbidden
    expect team.down() == ["A"]
    team.bo.send(Server.jobs.finish(team.seen(1)))
    expect team.down() == []
  })
}

test "a lead drops a path just as an engineer starts on the other, and only one of them succeeds" {
  play(() => {
    team = Team()
    id = team.add_service("Bank", ["A", "B"])
    starting = Server.jobs.start(team.seen(team.add_job("A")))
    change = Edit.of(team.service("Bank", ["A", "B"]), team.service("Bank", ["A"]))
    replies = simulate(only: [], () => tasks.map_index(2, i => {
      if i == 0 {
        team.ann.post_call(starting)
      } else {
        team.lead.post_call(Server.services.update(id, change))
      }
    }))

    expect replies.map(reply => reply.status()).sorted() == [200, 400]
  })
}
