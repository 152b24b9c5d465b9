// Proofs only. A mutation that saves rows in a loop, as example.stet does, keeps `builds_on` true
// as it goes, and that's enough to show that it follows rules.stet.
part of state

pub spec fn State.builds_on(self, before: State, user_id: Str, now: Moment) -> Bool {
  identical(@names, before.names)
    and @extends_log(before, user_id, now)
    and @has_logged_all_since(before)
    and @adds_no_false_spare(before)
    and (not before.keeps_every_service_up([]) or @keeps_every_service_up([]))
    and (not before.lists_every_link_in_use() or @lists_every_link_in_use())
}

pub proof fn steps_add_up(first: State, second: State, third: State, user_id: Str, now: Moment) {
  require second.builds_on(first, user_id, now), third.builds_on(second, user_id, now)
  claim third.builds_on(first, user_id, now)
}

spec fn State.extends_log(self, before: State, user_id: Str, now: Moment) -> Bool {
  @log.has_same_origin(before.log) and every id: Text {
    identical(@log.row(id), before.log.row(id))
      or (before.log.row(id) is none
        and @log.row(id) is some(line)
        and line.user_id == user_id
        and line.person is not none
        and line.person == before.names.row(user_id)
        and line.at == now
        and @has_row_for(line.subject))
  }
}

// If the board was blank before, whatever has a row now has changed.
spec fn State.has_row_for(self, subject: Subject) -> Bool {
  match subject {
    :job(number) => @jobs.row(number) is not none
    :service(id) => @services.row(id) is not none
    :link(id) => @links.row(id) is not none
  }
}

spec fn State.has_logged_all_since(self, before: State) -> Bool {
  of_jobs = every number: Int {
    (was, now) = (before.jobs.row(number), @jobs.row(number))
    identical(was, now) or (was is none and @has_new_line(before, :added, :job(number)))
  }

  of_services = every id: Text {
    (was, now) = (before.services.row(id), @services.row(id))
    identical(was, now)
      or (now is not none and @has_new_line(before, service_deed(was, now), :service(id)))
  }

  of_links = every id: Text {
    (was, now) = (before.links.row(id), @links.row(id))
    identical(was, now)
      or (now is not none and @has_new_line(before, link_deed(was, now), :link(id)))
  }

  of_jobs and of_services and of_links
}

spec fn State.has_new_line(self, before: State, deed: Deed, subject: Subject) -> Bool {
  any id: Text {
    before.log.row(id) is none
      and @log.row(id) is some(line)
      and line.deed == deed
      and line.subject == subject
  }
}
