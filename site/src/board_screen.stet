// The first screen: what's down, what's running, what can start, what can't, and which services are
// exposed.
import icons { Icon }
import ../../share/network { Health, Network }
import ../../share/risks { Risk }
import ../../share/wording
import ../../src/account
import ../../src/board { ListedJob, OpenFault }
import ../../src/example
import ./fault_card { ClearDialog, FaultCard }
import ./fault_form { ReportButton }
import ./job_actions { JobDialog, Question }
import ./job_card { JobCard }
import ./job_forms { NewJobButton }
import ./layout { Shell }
import ./service_card { ListedService, ServiceCard, worst_first }

table Lane | title: Str      | when_empty: Str {
  running  | "Running"       | "No job is running."
  ready    | "Can start now" | "No job is ready to start."
  blocked  | "Blocked"       | "Nothing is blocked."
}

data PlacedJob { listed: ListedJob, lane: Lane, at_risk: Map<Text, Risk> = Map() }

fn place(network: Network, listed: ListedJob) -> PlacedJob {
  spec links = listed.job.work.links
  claim identical(result.listed, listed)
  claim (result.lane is :running) == (listed.job.stage is :running)
  claim if listed.job.stage is :waiting {
    (result.lane is :ready) == risks.is_safe(network, links)
      and every id, service in network.services {
        result.at_risk.has(id) == risks.blocks(network, service, links)
      }
  }

  claim every id, risk in result.at_risk {
    network.services.get(id) is some(service) and risks.explains(risk, network, service, links)
  }

  if listed.job.stage is :running { return PlacedJob { listed, lane: :running } }
  at_risk = risks.of_taking(network, listed.job.work.links)
  PlacedJob { listed, lane: if at_risk.size == 0 { :ready } else { :blocked }, at_risk }
}

fn services_with(network: Network, health: Health) -> List<ListedService> {
  claim every it in result { network.services.get(it.id) == it.service }
  claim every id, service in network.services {
    result.has(ListedService { id, service }) == (service.health(network.down_links()) == health)
  }

  down = network.down_links()
  worst_first(network).filter(it => it.service.health(down) == health)
}

view BoardScreen() at "/" in Shell {
  live current = await Server.board.current()
  live me = await Server.account.me()
  live network = @current.network
  live placed = @current.jobs.map(listed => place(@network, listed))
  live on_last_path = services_with(@network, :last_path)
  var question: Question? = none
  var clearing: OpenFault? = none

  <title>"Board"</title>
  <header>
    <hgroup>
      <h1>"Maintenance board"</h1>
      if not @current.is_blank { <p>{summary(@network)}</p> }
    </hgroup>
    if @me.role is not :observer and not @current.is_blank {
      <div class="row"><ReportButton/><NewJobButton/></div>
    }
  </header>
  if @current.is_blank {
    <Welcome is_lead={@me.role is :lead}/>
  } else {
    <Outages network={@network}/>
    if not @on_last_path.is_empty() {
      names = @on_last_path.map(it => Text(it.service.name))
      <p class="alert warning" role="status">
        <Icon name={icons.triangle_alert}/>
        <span>
          <b>"Down to their last path: "</b><a href="#no-spare">{wording.first_few(names)}</a>
        </span>
      </p>
    }
    <OpenFaults
      network={@network}
      faults={@current.faults}
      may_clear={@me.role is not :observer}
      on.clear={@clearing = value}
    />
    <div class="lanes">
      for lane in Lane.all {
        <LaneOfJobs
          network={@network}
          lane={lane}
          jobs={@placed.filter(it => it.lane == lane)}
          on.ask={@question = value}
        />
      }
    </div>
    <NoSpare network={@network} services={@on_last_path + services_with(@network, :only_path)}/>
  }
  if @question is some(question) {
    <JobDialog network={@network} question={question} on.close={@question = none}/>
  }
  if @clearing is some(clearing) {
    <ClearDialog network={@network} open={clearing} on.close={@clearing = none}/>
  }
}

fn summary(network: Network) -> Text {
  down = network.down_links()
  up = network.services.count((_, service) => service.paths_up(down) > 0)
  all_services = network.services.size.with_noun("service", "services")
  all_links = network.links.size.with_noun("link", "links")
  "{up} of {all_services} up · {down.size} of {all_links} down"
}

// A cut trunk takes dozens of services down, whose cards would push the faults and jobs away.
const unfolded_outages = 3

view Outages(network: Network) {
  live down = services_with(network, :cut_off)
  live shown = min(@down.size, unfolded_outages)

  if @down.is_empty() { return }

  <section id="outages" aria-label="Services that are down">
    <div role="alert">
      <h2>
        <Icon name={icons.octagon_alert}/>
        "{@down.size.with_noun("service is", "services are")} down"
      </h2>
    </div>
    <ServiceTiles network={network} services={@down[..@shown]}/>
    if @down.size > @shown {
      <details>
        <summary>"And {(@down.size - @shown).with_noun("more service", "more services")}"</summary>
        <ServiceTiles network={network} services={@down[@shown..]}/>
      </details>
    }
  </section>
}

view ServiceTiles(network: Network, services: [ListedService]) {
  <div class="tiles">
    for listed in services {
      <ServiceCard network={network} service={listed.service}/>
    }
  </div>
}

view OpenFaults(network: Network, faults: [OpenFault], may_clear: Bool, on.clear: OpenFault) {
  if faults.is_empty() { return }

  <section id="faults" aria-label="Open faults">
    <h2>"Open faults " <span class="muted">"{faults.size}"</span></h2>
    <div class="tiles">
      for open in faults.reversed() {
        <FaultCard network={network} open={open} may_clear={may_clear} on.clear={on.clear(open)}/>
      }
    </div>
  </section>
}

view LaneOfJobs(network: Network, lane: Lane, jobs: [PlacedJob], on.ask: Question) {
  <section class="lane" id={lane.name} aria-label={lane.title}>
    <h2>"{lane.title} " <span class="muted">"{jobs.size}"</span></h2>
    if jobs.is_empty() {
      is_all_up = lane is :running and network.faults.size == 0
      <p class="muted nothing">
        if is_all_up { "No job is running, so every link is up." } else { {lane.when_empty} }
      </p>
    }
    for placed in jobs key placed.listed.job.number {
      <JobCard
        network={network}
        listed={placed.listed}
        at_risk={placed.at_risk}
        on.ask={on.ask(value)}
      />
    }
  </section>
}

view NoSpare(network: Network, services: [ListedService]) {
  if services.is_empty() { return }

  <section id="no-spare">
    <h2>"Services with no spare path"</h2>
    <ServiceTiles network={network} services={services}/>
  </section>
}

view Welcome(is_lead: Bool) {
  <div class="empty">
    <Icon name={icons.waypoints}/>
    <h2>"There's no network here yet"</h2>
    if is_lead {
      <p>"Name your links, list each service's paths over them, and then invite your engineers."</p>
      <div class="row">
        <a class="button primary" href="/links">"Add links"</a>
        <button on.click={await Server.example.load()}>"Load an example"</button>
      </div>
    } else {
      <p>"Jobs can be added once an operations lead has listed the links."</p>
    }
  </div>
}
