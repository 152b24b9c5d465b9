// Proofs only, for a mutation that adds many rows.
part of state

// A mutation that adds rows in a loop, as example.stet does, keeps this true as it goes, and that's
// enough to show that it follows rules.stet.
pub spec fn State.builds_on(self, before: State, user_id: Str, now: Moment) -> Bool {
  identical(@names, before.names)
    and identical(@faults, before.faults)
    and @extends_log(before, user_id, now)
    and @only_adds_to(before)
    and @adds_no_false_spare(before)
    and @adds_no_outage(before)
    and @lengthens_no_outage(before)
    and (not before.lists_every_link_in_use() or @lists_every_link_in_use())
}

pub proof fn steps_add_up(first: State, second: State, third: State, user_id: Str, now: Moment) {
  require second.builds_on(first, user_id, now), third.builds_on(second, user_id, now)
  claim third.builds_on(first, user_id, now)
}

spec fn State.extends_log(self, before: State, user_id: Str, now: Moment) -> Bool {
  @log.has_same_origin(before.log) and every id: Text {
    identical(@log.row(id), before.log.row(id))
      or (before.log.row(id) is none
        and @log.row(id) is some(line)
        and line.user_id == user_id
        and line.person is not none
        and line.person == before.names.row(user_id)
        and line.at == now
        and line.was is none
        and not before.has_row_for(line.subject)
        and @is_called(line.subject, line.name))
  }
}

spec fn State.only_adds_to(self, before: State) -> Bool {
  of_jobs = every number: Int {
    identical(before.jobs.row(number), @jobs.row(number)) or @logs_as_added(before, :job(number))
  }

  of_services = every id: Text {
    identical(before.services.row(id), @services.row(id)) or @logs_as_added(before, :service(id))
  }

  of_links = every id: Text {
    identical(before.links.row(id), @links.row(id)) or @logs_as_added(before, :link(id))
  }

  of_jobs and of_services and of_links
}

spec fn State.logs_as_added(self, before: State, subject: Subject) -> Bool {
  not before.has_row_for(subject) and any id: Text {
    before.log.row(id) is none
      and @log.row(id) is some(line)
      and line.deed is :added
      and line.subject == subject
  }
}
