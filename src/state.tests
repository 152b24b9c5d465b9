// These tests break each rule in rules.stet on purpose. The mutations never do, so nothing else
// would notice if a rule were weakened or removed.
import ../share/samples { fault_on, service_with, work_on }

fn bank(paths: [Str]) -> SavedService { SavedService { service: service_with("Bank", paths) } }

fn link(name: Str) -> SavedLink { SavedLink { link: Link { name } } }

fn job(links: Str, stage: Stage, engineer_id: Str = "ann") -> SavedJob {
  SavedJob { work: work_on(links), stage, engineer_id, since: Moment.epoch() }
}

fn signed(user_id: Str) -> Signature { Signature { user_id, at: Moment.epoch() } }

fn fault(links: Str, reporter: Str = "ann", cleared: Signature? = none) -> SavedFault {
  SavedFault { fault: fault_on(links), reported: signed(reporter), cleared }
}

fn entry(subject: Subject, deed: Deed = :edited, user_id: Str = "lee") -> SavedEntry {
  SavedEntry { at: Moment.epoch(), user_id, deed, subject, name: "", person: "Old {user_id}" }
}

// The bank's paths are a and b. Ann is running a job on a, has one waiting on b, and has finished
// one. She has reported a fault on x, and one on y that Bo has cleared.
fn sample_state() -> State {
  var sample = State {}
  sample.names.insert("cy", "Cy")
  for id in ["ann", "bo", "lee"] { sample.names.insert(id, "Old {id}") }
  for id in ["di", "dee"] { sample.names.insert(id, "Di") }  // An earlier release allowed this.
  sample.names.insert("ed", "Ed\u{2800}")                    // And this.
  for id in ["a", "b", "c", "x", "y"] { sample.links.insert(id, link(id)) }
  sample.services.insert("bank", bank(["a", "b"]))
  sample.jobs.insert(1, job("a", :running))
  sample.jobs.insert(2, job("b", :waiting))
  sample.jobs.insert(3, job("c", :finished))
  sample.faults.insert(1, fault("x"))
  sample.faults.insert(2, fault("y", cleared: signed("bo")))
  sample.log.insert("first", entry(:job(1)))
  sample
}

// Returns the name of the rule that this edit breaks, or "" if it's allowed.
fn broken_rule(user_id: Str, role: Role, logs: Bool = true, make_edit: fn(edit State)) -> Text {
  before = sample_state()
  var after = copy before, tx = saved_state.fake_tx(user_id, Moment.epoch(), role.rank)
  make_edit(edit after)
  if logs { log_changes(before, edit after, user_id) }
  saved_state.run_rules(before, after, edit tx)
  if tx.broken_rule is some(rule) { "{rule.text()}" } else { "" }
}

// Logs each row that differs as every kind of deed, so that the right one is among them.
fn log_changes(before: State, edit db: State, user_id: Str) {
  var subjects: List<Subject> = [:service("bank")]
  for id in ["a", "b", "c", "d", "x", "y"] { subjects.push(:link(id)) }
  for number in 1..=4 { subjects += [:job(number), :fault(number)] }
  for subject in subjects.filter(it => has_changed(before, db, it)) {
    for deed in Deed.all {
      db.log.insert("{deed.name} {subject.key()}", entry(subject, deed, user_id))
    }
  }
}

test "only a lead changes a name" {
  (rule, id, role) =
    ("only a lead changes a name", each("ann", "cy"), each(Role.engineer, Role.observer))
  expect broken_rule(id, :lead, db => db.names.put("cy", "Cyd")) == ""
  expect broken_rule(id, role, db => db.names.put("cy", "Cyd")) == rule
  expect broken_rule(id, role, db => db.names.put(each("ann", "al"), "Ann")) == rule
  expect broken_rule(id, role, db => db.names.remove("cy")) == rule
}

test "nobody is given a colleague's name" {
  expect broken_rule("lee", :lead, db => db.names.put("cy", "CY")) == ""
  expect broken_rule("lee", :lead, db => db.names.put("bo", "CY"))
    == "nobody is given a colleague's name"
}

test "a new name has to be legible, and one that's already saved doesn't hold up other changes" {
  expect broken_rule("lee", :lead, db => db.names.put("cy", "Cy\u{2800}"))
    .starts_with("A name has a hidden character")
  expect broken_rule("lee", :lead, db => db.names.put("cy", "Cyd")) == ""
}

test "only a lead changes the network" {
  rule = "only a lead changes the network"
  expect broken_rule("ann", :lead, db => db.links.put("d", link("d"))) == ""
  expect broken_rule("ann", :engineer, db => db.links.put("d", link("d"))) == rule
  expect broken_rule("ann", :engineer, db => db.links.remove("c")) == rule
  expect broken_rule("ann", :engineer, db => db.services.remove("bank")) == rule
}

test "every link that's in use is on the list" {
  rule = "every link that's in use is on the list"
  removed = SavedLink { ..link("old"), is_removed: true }
  expect broken_rule("lee", :lead, db => db.links.put("c", removed)) == ""
  expect broken_rule("lee", :lead, db => db.links.put("b", removed)) == rule
  expect broken_rule("lee", :lead, db => db.services.put("bank", bank(["b", "z"]))) == rule
  expect broken_rule("ann", :engineer, db => db.jobs.put(4, job("z", :waiting))) == rule
  expect broken_rule("lee", :lead, db => db.links.put("y", removed)) == ""
  expect broken_rule("lee", :lead, db => db.links.put("x", removed)) == rule
  expect broken_rule("ann", :engineer, db => db.faults.put(3, fault("z"))) == rule

  // With the bank gone, only a running job has a, and only a waiting one has b.
  id = each("a", "b")
  expect broken_rule("lee", :lead, db => {
    db.services.remove("bank")
    db.links.put(id, removed)
  }) == rule
}

test "the store itself refuses a second link or service with the same name" {
  sample = sample_state()
  expect sample.links.has_conflict("d", link("A")) and not sample.links.has_conflict("d", link("d"))
  expect sample.services.has_conflict("other", bank(["c"]))
}

test "only the report of a fault takes a service down" {
  rule = "only the report of a fault takes a service down"
  expect broken_rule("ann", :engineer, db => db.faults.put(3, fault("b"))) == ""
  expect broken_rule("ann", :engineer, db => db.jobs.put(2, job("b", :running))) == rule
  expect broken_rule("lee", :lead, db => db.services.put("bank", bank(["ab"]))) == rule
  expect broken_rule("lee", :lead, db => db.services.put("bank", bank(["x"]))) == rule
  expect broken_rule("ann", :engineer, db => {
    db.faults.put(3, fault("c"))
    db.jobs.put(2, job("b", :running))
  }) == rule
}

test "a fault is reported and then cleared, and never edited" {
  (rule, ann) = ("a fault is reported and then cleared, and never edited", signed("ann"))
  expect broken_rule("ann", :lead, db => db.faults.put(1, fault("x", cleared: ann))) == ""
  (number, row) = each(
    (1, fault("c")),
    (1, fault("c", cleared: ann)),
    (1, fault("x", "bo", cleared: ann)),
    (2, fault("y")),
    (2, fault("y", cleared: ann)),
    (3, fault("c", cleared: ann)),
  )
  expect broken_rule("ann", :lead, db => db.faults.put(number, row)) == rule
  expect broken_rule("ann", :lead, db => db.faults.remove(min(number, 2))) == rule
}

test "a fault is signed by the engineer or lead who changes it" {
  rule = "a fault is signed by the engineer or lead who changes it"
  (number, row) = each((3, fault("c", "bo")), (1, fault("x", cleared: signed("bo"))))
  expect broken_rule("bo", :engineer, db => db.faults.put(number, row)) == ""
  expect broken_rule("bo", :observer, db => db.faults.put(number, row)) == rule
  expect broken_rule("ann", :lead, db => db.faults.put(number, row)) == rule
}

test "a job only goes forward, and is fixed once it starts" {
  rule = "a job only goes forward, and is fixed once it starts"
  expect broken_rule("ann", :lead, db => db.jobs.put(1, job("a", :finished))) == ""
  expect broken_rule("ann", :lead, db => db.jobs.put(1, job("a", each(:waiting, :canceled))))
    == rule
  expect broken_rule("ann", :lead, db => db.jobs.put(1, job("c", :running))) == rule
  expect broken_rule("ann", :lead, db => db.jobs.put(2, job("b", :finished))) == rule
  expect broken_rule("ann", :lead, db => db.jobs.put(each(3, 4), job("c", :running))) == rule
  expect broken_rule("ann", :lead, db => db.jobs.remove(each(1, 2, 3))) == rule
}

test "a job is only changed by its engineer or a lead" {
  rule = "a job is only changed by its engineer or a lead"
  expect broken_rule("lee", :lead, db => db.jobs.put(1, job("a", :finished))) == ""
  expect broken_rule("bo", :engineer, db => db.jobs.put(1, job("a", :finished, each("ann", "bo"))))
    == rule
  expect broken_rule("bo", :engineer, db => db.jobs.put(each(2, 4), job("c", :waiting))) == rule
  expect broken_rule("ann", :engineer, db => db.jobs.put(1, job("a", :running, "bo"))) == rule
  expect broken_rule("ann", :observer, db => db.jobs.put(1, job("a", :finished))) == rule
}

test "the log is never rewritten" {
  rule = "the log is never rewritten"
  expect broken_rule("lee", :lead, db => db.log.remove("first")) == rule
  expect broken_rule("lee", :lead, db => db.log.put("first", entry(:job(2)))) == rule
}

test "every change is logged" {
  rule = "every change is logged"
  expect broken_rule("lee", :lead, logs: false, db => db.jobs.put(1, job("a", :finished))) == rule
  expect broken_rule("lee", :lead, logs: false, db => db.services.remove("bank")) == rule
  expect broken_rule("lee", :lead, logs: false, db => db.links.put("d", link("d"))) == rule
  expect broken_rule("ann", :lead, logs: false, db => db.faults.put(3, fault("c"))) == rule
}

test "only what has changed is logged" {
  subject: Subject = each(:job(1), :job(9), :service("bank"), :link("a"), :fault(1))
  expect broken_rule("lee", :lead, db => {
    db.links.put("d", link("d"))
    db.log.insert("second", entry(subject))
  }) == "only what has changed is logged"
}

// The deeds that this edit by a lead could be logged as, in a line about `subject`.
fn allowed_deeds(subject: Subject, make_edit: fn(edit State)) -> List<Deed> {
  Deed.all.filter(deed => {
    rule = broken_rule("lee", :lead, logs: false, db => {
      make_edit(edit db)
      db.log.insert("second", entry(subject, deed))
    })

    rule == ""
  })
}

test "a change is logged as what it was" {
  expect allowed_deeds(:job(4), db => db.jobs.put(4, job("c", :waiting, "lee"))) == [:added]
  expect allowed_deeds(:job(2), db => db.jobs.put(2, job("c", :waiting))) == [:edited]
  expect allowed_deeds(:job(2), db => db.jobs.put(2, job("b", :canceled))) == [:canceled]
  expect allowed_deeds(:job(1), db => db.jobs.put(1, job("a", :running, "lee"))) == [:took_over]
  expect allowed_deeds(:job(1), db => db.jobs.put(1, job("a", :finished))) == [:finished]
  expect allowed_deeds(:job(2), db => db.jobs.put(1, job("a", :finished))) == []
  expect allowed_deeds(:service("bank"), db => db.services.put("bank", bank(["c"]))) == [:edited]
  expect allowed_deeds(:service("bank"), db => db.services.remove("bank")) == [:removed]
  expect allowed_deeds(:link("d"), db => db.links.put("d", link("d"))) == [:added]
  expect allowed_deeds(:link("c"), db => db.links.put("c", link("e"))) == [:edited]
  expect allowed_deeds(:fault(3), db => db.faults.put(3, fault("c", "lee"))) == [:reported]
  expect allowed_deeds(:fault(1), db => db.faults.put(1, fault("x", cleared: signed("lee"))))
    == [:cleared]
}

test "a new line of the log says who made it, and when" {
  honest = entry(:job(1))
  forged = each(
    SavedEntry { ..honest, user_id: "ann" },
    SavedEntry { ..honest, person: "Cy" },
    SavedEntry { ..honest, person: none },
    SavedEntry { ..honest, at: honest.at + 1h },
  )
  outcomes = [honest, forged].map(line => broken_rule("lee", :lead, db => {
    db.jobs.put(1, job("a", :finished))
    db.log.insert("second", line)
  }))

  expect outcomes == ["", "a new line of the log says who made it, and when"]
}
