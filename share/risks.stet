// Whether a job may start, and if it may not, why.
import ./network { Cause, down_has_a_cause, Network, Path, Service }

// A path that a job would leave alone, and the running jobs and open faults that have it down.
pub data LostPath { name: Text, causes: List<Cause> }

// A service that blocks a job, which would cut it off, or keep it down if it's down already. If it
// has no other paths, the job takes them all by itself.
pub data Risk { service: Text, is_down: Bool, other_paths: List<LostPath> }

pub spec fn avoids(path: Path, taken: [Text]) -> Bool {
  every link in path.links { not taken.has(link) }
}

pub spec fn stays_up(network: Network, path: Path, taken: [Text]) -> Bool {
  avoids(path, taken) and every link in path.links { not network.is_down(link) }
}

// With `taken` down too, the service has a path whose links are all up.
pub spec fn keeps_a_path(network: Network, service: Service, taken: [Text]) -> Bool {
  any path in service.paths { stays_up(network, path, taken) }
}

// Rule 3, for one service. Work on a link that's broken anyway is allowed, so that an outage can be
// repaired.
pub spec fn blocks(network: Network, service: Service, taken: [Text]) -> Bool {
  not keeps_a_path(network, service, taken) and any path in service.paths {
    any link in path.links { taken.has(link) and not network.has_fault(link) }
  }
}

pub spec fn is_safe(network: Network, taken: [Text]) -> Bool {
  every _, service in network.services { not blocks(network, service, taken) }
}

// The services that block a job that takes these links, by id. It may start just when there are
// none.
pub fn of_taking(network: Network, taken: [Text]) -> Map<Text, Risk> {
  claim (result.size == 0) == is_safe(network, taken)
  claim every id: Text {
    result.has(id)
      == (network.services.get(id) is some(service) and blocks(network, service, taken))
  }

  // A job that may start takes no service down.
  claim if result.size == 0 {
    every _, service in network.services {
      if keeps_a_path(network, service, []) { keeps_a_path(network, service, taken) }
    }
  }

  // No outage stops its own repair.
  claim if every link in taken { network.has_fault(link) } { result.size == 0 }

  claim every id, risk in result {
    network.services.get(id) is some(service) and explains(risk, network, service, taken)
  }

  // The page says "waiting won't help" of a risk that has no other paths.
  claim every id, risk in result {
    network.services.get(id) is some(service)
      and risk.other_paths.is_empty() == (every path in service.paths { not avoids(path, taken) })
  }

  // No path is said to be down for nobody.
  claim every _, risk in result {
    every lost in risk.other_paths { not lost.causes.is_empty() }
  }

  (down, faulty) = (network.down_links(), network.faulty_links())
  var risks = Map<Text, Risk>()
  for id, service in network.services {
    if service.paths.any(path => is_spared(path, taken) and path.is_up(down)) { continue }
    if not taken.any(link => not faulty.has(link) and service.has_link(link)) { continue }
    prove blocks(network, service, taken)
    risks[id] = risk_to(network, service, taken, is_down: service.is_down(down))
  }

  risks
}

pub spec fn has_down(network: Network, cause: Cause, path: Path) -> Bool {
  any link in path.links { network.is_down_for(cause, link) }
}

// A risk names its service, says whether that's down, and then has, in order, each of its paths
// that the job would leave alone.
pub spec fn explains(risk: Risk, network: Network, service: Service, taken: [Text]) -> Bool {
  // So in all, it names just the running jobs and open faults that have taken the service's other
  // paths.
  claim if result {
    every cause: Cause {
      (any lost in risk.other_paths { lost.causes.has(cause) })
        == (any path in service.paths { avoids(path, taken) and has_down(network, cause, path) })
    }
  }

  spared = service.paths.filter(path => avoids(path, taken))
  risk.service == service.name
    and risk.is_down != keeps_a_path(network, service, [])
    and risk.other_paths.size == spared.size
    and every i in 0..spared.size { accounts_for(risk.other_paths[i], network, spared[i]) }
}

spec fn accounts_for(lost: LostPath, network: Network, path: Path) -> Bool {
  lost.name == path.name
    and every cause: Cause { lost.causes.has(cause) == has_down(network, cause, path) }
}

fn risk_to(network: Network, service: Service, taken: [Text], is_down: Bool) -> Risk {
  proved require is_down != keeps_a_path(network, service, [])
  claim explains(result, network, service, taken)
  claim keeps_a_path(network, service, taken)
    or every lost in result.other_paths { not lost.causes.is_empty() }

  spared = service.paths.filter(path => is_spared(path, taken))
  other_paths =
    spared.map(path => LostPath { name: path.name, causes: network.causes_on(path.links) })
  Risk { service: service.name, is_down, other_paths }
}

fn is_spared(path: Path, taken: [Text]) -> Bool { not path.links.any(link => taken.has(link)) }

// Nobody is told to give up on a job that could start later, or to wait for the wrong jobs.
pub proof fn advice_is_sound(
  now: Network,
  later: Network,
  service: Service,
  taken: [Text],
  risk: Risk,
) {
  require explains(risk, now, service, taken)

  claim if risk.other_paths.is_empty() { not keeps_a_path(later, service, taken) }

  // So only the report of another fault could let it start.
  claim if risk.other_paths.is_empty() and blocks(now, service, taken) {
    blocks(later, service, taken)
      or any link in taken { later.has_fault(link) and not now.has_fault(link) }
  }

  // Once the jobs and faults under any one path have ended, the service is safe, unless others have
  // begun.
  claim every lost in risk.other_paths {
    if every cause: Cause {
      every link: Text {
        if later.is_down_for(cause, link) {
          now.is_down_for(cause, link) and not lost.causes.has(cause)
        }
      }
    } {
      keeps_a_path(later, service, taken)
    }
  }

  proof down_has_a_cause(later)
}

spec fn paths_left(network: Network, service: Service, taken: [Text]) -> Int {
  service.paths.count(path => stays_up(network, path, taken))
}

proof fn counts_agree(network: Network, service: Service, taken: [Text], down: Set<Text>) {
  require every link: Text { down.has(link) == (network.is_down(link) or taken.has(link)) }
  claim service.paths_up(down) == paths_left(network, service, taken)

  count_same(service.paths, path => path.is_up(down), path => stays_up(network, path, taken))
}

// The names of the services that have a spare path now, and would have none if `taken` went down.
pub fn left_on_last_path(network: Network, taken: [Text]) -> List<Text> {
  claim every name: Text {
    result.has(name) == (any _, service in network.services {
      service.name == name
        and paths_left(network, service, []) > 1
        and paths_left(network, service, taken) == 1
    })
  }

  (down_now, down_then) = (network.down_links(), network.down_with(taken))
  var names = List<Text>()
  for _, service in network.services {
    proof counts_agree(network, service, [], down_now)
    proof counts_agree(network, service, taken, down_then)
    if service.paths_up(down_then) == 1 and service.paths_up(down_now) > 1 {
      names.push(service.name)
    }
  }

  names.sorted()
}

// The job doesn't take every path of any service that blocks it.
spec fn could_ever_start(network: Network, taken: [Text]) -> Bool {
  every _, service in network.services {
    not blocks(network, service, taken) or any path in service.paths { avoids(path, taken) }
  }
}

spec fn is_blocked_by(network: Network, taken: [Text], number: Int) -> Bool {
  any _, service in network.services {
    blocks(network, service, taken) and any path in service.paths {
      avoids(path, taken) and has_down(network, :job(number), path)
    }
  }
}

pub spec fn waits_for(network: Network, taken: [Text], number: Int) -> Bool {
  could_ever_start(network, taken) and is_blocked_by(network, taken, number)
}

// Whether the running job `number` is one of those that `taken` is waiting for.
pub fn is_held_up_by(network: Network, taken: [Text], number: Int) -> Bool {
  claim result == waits_for(network, taken, number)

  // Nobody is hurried for a job that couldn't start even with nothing running, and with every fault
  // mended but those on its own links.
  claim if result {
    every mended: Network {
      if identical(mended.services, network.services)
          and mended.running.size == 0
          and every link: Text {
            mended.has_fault(link) == (network.has_fault(link) and taken.has(link))
          } {
        is_safe(mended, taken)
      }
    }
  }

  at_risk = of_taking(network, taken)
  is_hopeless = at_risk.any((_, risk) => risk.other_paths.is_empty())
  is_named = at_risk.any((_, risk) => risk.other_paths.any(path => path.causes.has(:job(number))))
  prove every id, service in network.services {
    if blocks(network, service, taken) {
      at_risk.get(id) is some(risk) and explains(risk, network, service, taken)
    }
  }

  prove is_named == is_blocked_by(network, taken, number)
  prove is_hopeless != could_ever_start(network, taken)
  is_named and not is_hopeless
}

pub spec fn exclude_each_other(network: Network, first: [Text], second: [Text]) -> Bool {
  is_safe(network, first) and is_safe(network, second) and not is_safe(network, first + second)
}

// Whether either of two jobs could start now, but not both.
pub fn are_rivals(network: Network, first: [Text], second: [Text]) -> Bool {
  claim result == exclude_each_other(network, first, second)

  of_taking(network, first + second).size > 0
    and of_taking(network, first).size == 0
    and of_taking(network, second).size == 0
}

// So "starting it would block" a rival comes true: a forecast for two jobs is the answer that the
// second gets once the first is running.
pub proof fn forecast_comes_true(now: Network, later: Network, first: [Text], second: [Text]) {
  require identical(later.services, now.services), identical(later.faults, now.faults)
  require every link: Text {
    later.is_down(link) == (now.is_down(link) or first.has(link))
  }

  claim (is_safe(now, first) and is_safe(later, second)) == is_safe(now, first + second)
}
