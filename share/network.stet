// The carrier's network, and which parts of it are up. The server decides by these functions, and
// the page draws by them.
import text_search

// A form shows the message that follows each `where`.
pub type Name = Text
  where not it.is_blank() and it.char_count() <= 60, "Enter a name of up to 60 characters."

pub type Title = Text
  where not it.is_blank() and it.char_count() <= 100, "Enter a title of up to 100 characters."

pub type Note = Text where it.char_count() <= 200, "Keep this to 200 characters."
pub type JobNotes = Text where it.char_count() <= 4_000, "Keep the notes to 4,000 characters."
pub type Minutes = Int where 1 <= it <= 43_200, "Enter from 1 to 43,200 minutes, which is 30 days."
pub type LinkIds = List<Text> where not it.is_empty(), "Choose at least one link."
pub type Paths = List<Path> where not it.is_empty(), "A service needs at least one path."

pub data Link { name: Name, note: Note = "" }
pub data Path { key id: Int, name: Name, links: LinkIds }
pub data Service { name: Name, note: Note = "", paths: Paths }

// What a job is to do. `links` are those that it takes down, and `minutes` is a forecast.
pub data Work { title: Title, links: LinkIds, minutes: Minutes? = none, notes: JobNotes = "" }

// A break that nobody planned, and the links that it has down.
pub data Fault { title: Title, links: LinkIds, notes: JobNotes = "" }

pub data Network {
  links: Map<Text, Link> = Map(),        // by id
  services: Map<Text, Service> = Map(),  // by id
  running: Map<Int, Work> = Map(),       // by job number
  faults: Map<Int, Fault> = Map(),       // the open ones, by number
}

// What can have a link down.
pub type Cause = job(number: Int) | fault(number: Int)

// Whether this job is running, or this fault is open, and has the link.
pub spec fn Network.is_down_for(self, cause: Cause, link: Text) -> Bool {
  match cause {
    :job(number) => @running.get(number) is some(work) and work.links.has(link)
    :fault(number) => @faults.get(number) is some(fault) and fault.links.has(link)
  }
}

pub spec fn Network.has_fault(self, link: Text) -> Bool {
  any _, fault in @faults { fault.links.has(link) }
}

// Nothing saves whether a link is down, so there's no flag for the first of two causes to clear.
pub spec fn Network.is_down(self, link: Text) -> Bool {
  @has_fault(link) or any _, work in @running { work.links.has(link) }
}

pub proof fn down_has_a_cause(network: Network) {
  claim every link: Text {
    network.is_down(link) == (any cause: Cause { network.is_down_for(cause, link) })
  }

  prove every number, work in network.running {
    every link in work.links { network.is_down_for(:job(number), link) }
  }

  prove every number, fault in network.faults {
    every link in fault.links { network.is_down_for(:fault(number), link) }
  }
}

pub fn Network.faulty_links(self) -> Set<Text> {
  claim every link: Text { result.has(link) == @has_fault(link) }

  var faulty = Set<Text>()
  for _, fault in @faults { faulty.extend(fault.links) }
  faulty
}

pub fn Network.down_links(self) -> Set<Text> {
  claim every link: Text { result.has(link) == @is_down(link) }

  var down = @faulty_links()
  for _, work in @running { down.extend(work.links) }
  down
}

// The links that would be down if `planned` went down too.
pub fn Network.down_with(self, planned: [Text]) -> Set<Text> {
  claim every link: Text { result.has(link) == (@is_down(link) or planned.has(link)) }

  var down = @down_links()
  down.extend(planned)
  down
}

spec fn Network.has_down(self, cause: Cause, links: [Text]) -> Bool {
  any link in links { @is_down_for(cause, link) }
}

// The running jobs, and then the open faults, that have any of these links down.
pub fn Network.causes_on(self, links: [Text]) -> List<Cause> {
  claim every cause: Cause { result.has(cause) == @has_down(cause, links) }

  claim result.is_empty() == (every link in links { not @is_down(link) })

  var causes = List<Cause>()
  for number, work in @running {
    invariant every cause: Cause {
      causes.has(cause) == (cause is :job(done) and not _rest.has(done) and @has_down(cause, links))
    }

    if links.any(link => work.links.has(link)) { causes.push(:job(number)) }
  }

  for number, fault in @faults {
    invariant every cause: Cause {
      causes.has(cause)
        == (not (cause is :fault(later) and _rest.has(later)) and @has_down(cause, links))
    }

    if links.any(link => fault.links.has(link)) { causes.push(:fault(number)) }
  }

  proof down_has_a_cause(self)
  prove causes.is_empty() or causes.has(causes[0])
  causes
}

// Whether anything but `ending` has this link down.
pub spec fn Network.is_down_without(self, ending: Cause, link: Text) -> Bool {
  (any number, work in @running { ending != :job(number) and work.links.has(link) })
    or any number, fault in @faults { ending != :fault(number) and fault.links.has(link) }
}

proof fn others_are_causes(network: Network, ending: Cause, link: Text) {
  claim network.is_down_without(ending, link)
    == (any other: Cause { other != ending and network.has_down(other, [link]) })

  prove every number, work in network.running {
    network.has_down(:job(number), [link]) == work.links.has(link)
  }

  prove every number, fault in network.faults {
    network.has_down(:fault(number), [link]) == fault.links.has(link)
  }
}

// What finishing a job or clearing a fault does to its links: `freed` come back up, and other jobs
// or faults keep `held` down.
pub data Handback { freed: List<Text>, held: List<Text> }

pub fn Network.handback(self, ending: Cause, links: [Text]) -> Handback {
  claim every link: Text {
    result.held.has(link) == (links.has(link) and @is_down_without(ending, link))
  }

  claim every link: Text {
    result.freed.has(link) == (links.has(link) and not @is_down_without(ending, link))
  }

  held = links.filter(link => @causes_on([link]).any(other => other != ending))
  prove every link in links { held.has(link) == @is_down_without(ending, link) } by {
    others_are_causes(self, ending, link)
  }

  Handback { freed: links.filter(link => not held.has(link)), held }
}

// The services that are down, by id.
pub fn Network.outages(self) -> Map<Text, Service> {
  claim every id: Text {
    if @services.get(id) is some(service) and every path in service.paths {
      any link in path.links { @is_down(link) }
    } {
      identical(result.get(id), some(service))
    } else {
      not result.has(id)
    }
  }

  down = @down_links()
  var found = Map<Text, Service>()
  for id, service in @services {
    if service.is_down(down) { found[id] = service }
  }

  found
}

fn Network.down_without(self, ending: Cause) -> Set<Text> {
  claim every link: Text { result.has(link) == @is_down_without(ending, link) }

  var down = Set<Text>()
  for number, work in @running {
    if ending != :job(number) { down.extend(work.links) }
  }

  for number, fault in @faults {
    if ending != :fault(number) { down.extend(fault.links) }
  }

  down
}

spec fn Network.comes_back(self, service: Service, ending: Cause) -> Bool {
  is_down_now = every path in service.paths {
    any link in path.links { @is_down(link) }
  }

  is_down_now and any path in service.paths {
    every link in path.links { not @is_down_without(ending, link) }
  }
}

// The names of the services that are down, and would be up if just this job or fault ended.
pub fn Network.brought_back_by(self, ending: Cause) -> List<Text> {
  claim every name: Text {
    result.has(name)
      == (any _, service in @services { service.name == name and @comes_back(service, ending) })
  }

  (down_now, down_then) = (@down_links(), @down_without(ending))
  var names = List<Text>()
  for _, service in @services {
    is_back = service.is_down(down_now) and not service.is_down(down_then)
    prove is_back == @comes_back(service, ending)
    if is_back { names.push(service.name) }
  }

  names.sorted()
}

// The ids of the services that have this link on a path.
pub fn Network.services_using(self, link: Text) -> Set<Text> {
  claim every id: Text {
    result.has(id) == (@services.get(id) is some(service) and service.uses(link))
  }

  var ids = Set<Text>()
  for id, service in @services {
    if service.has_link(link) { ids.add(id) }
  }

  ids
}

// A form that has been open for a while may still hold a link that has gone.
pub fn Network.link_name(self, id: Str) -> Text { @links.get(id)?.name else "(removed link)" }

// The ids of the links whose name or description has `search` in it, in the order of their names.
// One with just that name comes first, since a picker may not show them all.
pub fn Network.find_links(self, search: Str) -> List<Text> {
  var found = List<Text>()
  for id, link in @links {
    if text_search.contains("{link.name} {link.note}", search.trim()) { found.push(id) }
  }

  wanted = text_search.fold(search.trim())
  found.sorted_by(id => {
    name = text_search.fold(@link_name(id).trim())
    (name != wanted, name)
  })
}

pub fn Network.title_of(self, cause: Cause) -> Text {
  match cause {
    :job(number) => @running.get(number)?.title else ""
    :fault(number) => @faults.get(number)?.title else ""
  }
}

// A job's links are ticked, so they have no order that a person could mean to change.
pub fn Work.is_same_as(self, other: Work) -> Bool {
  spec same_links = every link: Text { @links.has(link) == other.links.has(link) }
  claim result
    == (same_links
      and @title == other.title
      and @minutes == other.minutes
      and @notes == other.notes)

  Set.of(@links) == Set.of(other.links) and self == Work { ..other, links: @links }
}

// A path's id is only for forms, and nobody sees it. The order of its links matters.
pub fn Service.is_same_as(self, other: Service) -> Bool {
  spec same_paths = @paths.size == other.paths.size and every i in 0..@paths.size {
    @paths[i].name == other.paths[i].name and @paths[i].links == other.paths[i].links
  }

  claim result == (same_paths and @name == other.name and @note == other.note)

  @without_ids() == other.without_ids()
}

fn Service.without_ids(self) -> Service {
  Service { ..self, paths: @paths.map(path => Path { ..path, id: 0 }) }
}

pub fn Path.is_up(self, down: Set<Text>) -> Bool { @links.all(link => not down.has(link)) }

pub fn Service.has_link(self, link: Text) -> Bool { @paths.any(path => path.links.has(link)) }

pub spec fn Service.uses(self, link: Text) -> Bool {
  any path in @paths { path.links.has(link) }
}

// Rule 23: this is `was` with the new link for the old one, and nothing else has changed.
pub spec fn Service.has_link_replaced(self, was: Service, old_link: Text, new_link: Text) -> Bool {
  @name == was.name
    and @note == was.note
    and @paths.size == was.paths.size
    and every i in 0..@paths.size {
      @paths[i].has_link_replaced(was.paths[i], old_link, new_link)
    }
}

spec fn Path.has_link_replaced(self, was: Path, old_link: Text, new_link: Text) -> Bool {
  @id == was.id
    and @name == was.name
    and if was.links.has(new_link) {
      @links == was.links.filter(link => link != old_link)
    } else {
      @links.size == was.links.size and every i in 0..@links.size {
        @links[i] == (if was.links[i] == old_link { new_link } else { was.links[i] })
      }
    }
}

pub fn Service.with_link_replaced(self, old_link: Text, new_link: Text) -> Service {
  require old_link != new_link
  claim result.has_link_replaced(self, old_link, new_link)
  claim not result.uses(old_link)
  claim every link: Text { not result.uses(link) or link == new_link or @uses(link) }

  Service { ..self, paths: @paths.map(path => path.with_link_replaced(old_link, new_link)) }
}

// The new link takes the old one's position, unless the path has it already.
fn Path.with_link_replaced(self, old_link: Text, new_link: Text) -> Path {
  require old_link != new_link

  if @links.has(new_link) {
    return Path { ..self, links: @links.filter(id => id != old_link) }
  }

  Path { ..self, links: @links.map(id => if id == old_link { new_link } else { id }) }
}

// Whether this has several paths, and the replacement would leave the new link on all of them.
pub fn Service.would_have_no_way_round(self, old_link: Text, new_link: Text) -> Bool {
  claim every now: Service {
    if old_link != new_link and now.has_link_replaced(self, old_link, new_link) {
      result == (now.paths.size > 1 and every path in now.paths { path.links.has(new_link) })
    }
  }

  @paths.size > 1 and @paths.all(path => path.links.has(old_link) or path.links.has(new_link))
}

// Each path can work while any other is down, so none is a spare in name only.
pub spec fn Service.has_true_spares(self) -> Bool {
  every i in 0..@paths.size {
    every j in 0..@paths.size {
      i == j or any link in @paths[j].links { not @paths[i].links.has(link) }
    }
  }
}

pub fn Service.links_on_every_path(self) -> List<Text> {
  @paths[0].links.filter(link => @paths.all(path => path.links.has(link)))
}

pub fn Service.paths_up(self, down: Set<Text>) -> Int { @paths.count(path => path.is_up(down)) }

pub fn Service.is_down(self, down: Set<Text>) -> Bool {
  claim result == (every path in @paths {
    any link in path.links { down.has(link) }
  })

  not @paths.any(path => path.is_up(down))
}

// The worst comes first. A service that's cut off is down, or in a forecast, would be.
pub type Health = cut_off | last_path | only_path | reduced | all_up

pub fn Service.health(self, down: Set<Text>) -> Health {
  spec whole_paths = @paths.count(path => every link in path.links { not down.has(link) })
  claim (result is :cut_off) == (whole_paths == 0)
  claim (result is :last_path) == (whole_paths == 1 and @paths.size > 1)
  claim (result is :only_path) == (whole_paths == 1 and @paths.size == 1)
  claim (result is :reduced) == (1 < whole_paths < @paths.size)
  claim (result is :all_up) == (whole_paths > 1 and whole_paths == @paths.size)

  up = @paths_up(down)
  match up {
    0 => :cut_off
    1 => if @paths.size == 1 { :only_path } else { :last_path }
    else => if up < @paths.size { :reduced } else { :all_up }
  }
}
