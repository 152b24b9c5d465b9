// A service, drawn as a ladder with a rung for each of its paths.
import icons { Icon }
import text_search
import ../../share/network { Health, Network, Path, Service }
import ../../share/wording

pub data ListedService { key id: Text, service: Service }

pub fn worst_first(network: Network, planned: [Text] = []) -> List<ListedService> {
  down = network.down_with(planned)
  all = network.services.map((id, service) => ListedService { id, service })
  all.sorted_by(it => (Int(it.service.health(down)), text_search.fold(it.service.name)))
}

// The services that have any of these links on a path.
pub view AffectedServices(network: Network, links: [Text], is_forecast: Bool) {
  live drawing: Drawing = if is_forecast { :forecast(links) } else { :present }
  live affected = worst_first(network, @drawing.planned())
    .filter(it => links.any(link => it.service.has_link(link)))

  if @affected.is_empty() { <p class="muted">"No service uses these links."</p> }
  <div class="tiles">
    for it in @affected {
      <ServiceCard network={network} service={it.service} drawing={@drawing}/>
    }
  </div>
}

// What a card shows of its service.
pub type Drawing =
  | present                        // as it is now
  | forecast(planned: List<Text>)  // as it would be if these links went down too
  | proposal                       // as a lead has typed it, if it's new or is up as it's saved

fn Drawing.planned(self) -> List<Text> {
  if self is :forecast(links) { links } else { [] }
}

pub view ServiceCard(
  network: Network,
  service: Service,
  drawing: Drawing = :present,
  children: view(),
) {
  live planned = drawing.planned()
  live down = network.down_with(@planned)
  live health = service.health(@down)

  <article class="card service" aria-label={service.name}>
    <header>
      <hgroup>
        <h3>{service.name}</h3>
        if not service.note.is_blank() { <p>{service.note}</p> }
      </hgroup>
      <span class="badge {tone(@health)}">
        {describe(network, service, drawing, @health, service.paths_up(@down))}
      </span>
      children()
    </header>
    <ul class="ladder">
      for path in service.paths {
        <Rung network={network} path={path} planned={@planned}/>
      }
    </ul>
  </article>
}

table tone(health: Health) -> Literal {
  :cut_off   => "danger"
  :last_path => "warning"
  :only_path => "neutral"
  :reduced   => "primary"
  :all_up    => "success"
}

fn describe(network: Network, service: Service, drawing: Drawing, health: Health, up: Int) -> Text {
  match (health, drawing) {
    (:cut_off, :present) => "Down"
    (:cut_off, :forecast(_)) if service.is_down(network.down_links()) => "Already down"
    (:cut_off, _) => "Would be cut off"
    (:only_path, _) => "Only one path"
    (:last_path, :forecast(_)) => "Would be on its last path"
    (:last_path, _) => "On its last path"
    (_, :forecast(_)) => "Would keep {up} of {service.paths.size} paths"
    else => "{up} of {service.paths.size} paths up"
  }
}

type Condition = up | planned | down

fn condition_of(network: Network, links: [Text], planned: [Text]) -> Condition {
  claim (result is :down) == (any link in links { network.is_down(link) })
  claim (result is :up)
    == (every link in links { not network.is_down(link) and not planned.has(link) })

  if not network.causes_on(links).is_empty() { return :down }
  if links.any(link => planned.has(link)) { :planned } else { :up }
}

view Rung(network: Network, path: Path, planned: [Text]) {
  live condition = condition_of(network, path.links, planned)

  <li class="rung is-{@condition.name}">
    <p>
      <b>{path.name}</b>
      match @condition {
        :up => " is up"
        :planned => " would go down"
        :down => " is down for {wording.codes(network.causes_on(path.links))}"
      }
    </p>
    <ol>
      for link in path.links {
        <Hop name={network.link_name(link)} condition={condition_of(network, [link], planned)}/>
      }
    </ol>
  </li>
}

// A link that isn't up has an icon, so that nobody has to go by its color.
view Hop(name: Str, condition: Condition) {
  <li class="hop is-{condition.name}">
    <span class="link-name">
      if condition is :down { <Icon name={icons.x}/> }
      if condition is :planned { <Icon name={icons.wrench}/> }
      {name}
    </span>
  </li>
}
