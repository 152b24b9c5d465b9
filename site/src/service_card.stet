// A service, drawn as a ladder with a rung for each of its paths.
import icons { Icon }
import text_search
import ../../share/network { Health, Network, Path, Service }
import ../../share/wording

pub data ListedService { key id: Text, service: Service }

pub fn worst_first(network: Network, planned: [Text] = []) -> List<ListedService> {
  down = network.down_with(planned)
  all = network.services.map((id, service) => ListedService { id, service })
  all.sorted_by(it => (Int(it.service.health(down)), text_search.fold(it.service.name)))
}

// The services that have any of these links on a path.
pub view AffectedServices(network: Network, links: [Text], is_forecast: Bool) {
  live planned: List<Text> = if is_forecast { links } else { [] }
  live affected =
    worst_first(network, @planned).filter(it => links.any(link => it.service.has_link(link)))

  if @affected.is_empty() { <p class="muted">"No service uses these links."</p> }
  <div class="tiles">
    for it in @affected {
      <ServiceCard network={network} service={it.service} planned={@planned}/>
    }
  </div>
}

// With `planned`, this is a forecast: the service as it would be if those links went down too.
// `is_proposed` is for paths that a lead has typed, of a service that's new or is up as it's saved.
pub view ServiceCard(
  network: Network,
  service: Service,
  planned: [Text] = [],
  is_proposed: Bool = false,
  children: view(),
) {
  live down = network.down_with(planned)
  live health = service.health(@down)
  live is_down_now =
    @health is :cut_off and not is_proposed and service.is_down(network.down_links())

  <article class="card service" aria-label={service.name}>
    <header>
      <hgroup>
        <h3>{service.name}</h3>
        if not service.note.is_blank() { <p>{service.note}</p> }
      </hgroup>
      <span class="badge {tone(@health)}">
        if @is_down_now {
          if planned.is_empty() { "Down" } else { "Already down" }
        } else {
          {describe(@health, not planned.is_empty(), service.paths_up(@down), service.paths.size)}
        }
      </span>
      children()
    </header>
    <ul class="ladder">
      for path in service.paths {
        <Rung network={network} path={path} planned={planned}/>
      }
    </ul>
  </article>
}

table tone(health: Health) -> Literal {
  :cut_off   => "danger"
  :last_path => "warning"
  :only_path => "neutral"
  :reduced   => "primary"
  :all_up    => "success"
}

fn describe(health: Health, is_forecast: Bool, up: Int, total: Int) -> Text {
  match (health, is_forecast) {
    (:cut_off, _) => "Would be cut off"
    (:only_path, _) => "Only one path"
    (:last_path, false) => "On its last path"
    (:last_path, true) => "Would be on its last path"
    (_, false) => "{up} of {total} paths up"
    (_, true) => "Would keep {up} of {total} paths"
  }
}

type Condition = up | planned | down

fn condition_of(network: Network, links: [Text], planned: [Text]) -> Condition {
  claim (result is :down) == (any link in links { network.is_down(link) })
  claim (result is :up)
    == (every link in links { not network.is_down(link) and not planned.has(link) })

  if not network.causes_on(links).is_empty() { return :down }
  if links.any(link => planned.has(link)) { :planned } else { :up }
}

view Rung(network: Network, path: Path, planned: [Text]) {
  live condition = condition_of(network, path.links, planned)

  <li class="rung is-{@condition.name}">
    <p>
      <b>{path.name}</b>
      match @condition {
        :up => " is up"
        :planned => " would go down"
        :down => " is down for {wording.codes(network.causes_on(path.links))}"
      }
    </p>
    <ol>
      for link in path.links {
        <Hop name={network.link_name(link)} condition={condition_of(network, [link], planned)}/>
      }
    </ol>
  </li>
}

// A link that isn't up has an icon, so that nobody has to go by its color.
view Hop(name: Str, condition: Condition) {
  <li class="hop is-{condition.name}">
    <span class="link-name">
      if condition is :down { <Icon name={icons.x}/> }
      if condition is :planned { <Icon name={icons.wrench}/> }
      {name}
    </span>
  </li>
}
