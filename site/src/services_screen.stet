// Every service and its paths, with those nearest to an outage first.
import icons { Icon }
import text_search
import ../../share/network { Network, Service }
import ../../src/account
import ../../src/board
import ./layout { Shell }
import ./service_card { ServiceCard, worst_first }

view ServicesScreen(edit search: Text = "") at "/services" in Shell {
  live current = await Server.board.current()
  live me = await Server.account.me()
  live network = @current.network
  live found = worst_first(@network).filter(it => matches(@network, it.service, @search))

  <title>"Services"</title>
  <header>
    <hgroup><h1>"Services"</h1><p>"Each one needs a path whose links are all up."</p></hgroup>
    if @me.role is :lead {
      <a class="button primary" href="/services/new"><Icon name={icons.plus}/>"New service"</a>
    }
  </header>
  if @network.services.size == 0 {
    <p class="empty">"There are no services yet, so nothing holds a job back."</p>
  } else {
    <input
      type="search"
      class="search"
      aria-label="Find a service"
      placeholder="Find by service or link"
      value={edit @search}
    />
    if @found.is_empty() { <p class="empty">"No service matches that."</p> }
  }
  <div class="tiles">
    for listed in @found {
      <ServiceCard network={@network} service={listed.service}>
        if @me.role is :lead {
          <a
            class="button ghost icon small"
            href="/services/{listed.id}/edit"
            aria-label="Edit {listed.service.name}"
          >
            <Icon name={icons.pencil}/>
          </a>
        }
      </ServiceCard>
    }
  </div>
}

fn matches(network: Network, service: Service, search: Str) -> Bool {
  link_names = service.paths.flat_map(path => path.links).map(id => network.link_name(id))
  text_search.contains("{service.name} {service.note} {link_names.join(" ")}", search.trim())
}
