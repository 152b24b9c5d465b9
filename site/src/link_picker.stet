// Choosing links: a list to tick, and the options for a box that suggests them.
import editing { Draft }
import widgets/combobox { Option }
import ../../share/network { LinkIds, Network }

pub view LinkPicker(network: Network, legend: Str, edit links: Draft<LinkIds>) {
  var search = ""
  live chosen = chosen_links(@links)

  // A ticked link always shows, even one that has been removed, so that none is saved unseen.
  live found = network.find_links(@search)
  live shown = @found + @chosen.filter(id => not @found.has(id))

  <fieldset class="picker">
    <legend>"{legend} " <span class="muted">"({@chosen.size} ticked)"</span></legend>
    <input
      type="search"
      aria-label="Find a link"
      placeholder="Find a link"
      value={edit @search}
      on.keydown.enter.prevent={}
    />
    <div class="choices">
      if @found.is_empty() { <p class="muted">"No links were found."</p> }
      for id in @shown {
        <label>
          <input
            type="checkbox"
            aria-label={network.link_name(id)}
            value={id}
            checked={edit @links}
          />
          <span class="link-name">{network.link_name(id)}</span>
          <span class="muted note">{network.links.get(id)?.note else ""}</span>
          if not network.causes_on([id]).is_empty() { <span class="badge danger">"Down"</span> }
        </label>
      }
    </div>
  </fieldset>
}

// A draft that has no link yet has no value.
pub fn chosen_links(links: Draft<LinkIds>) -> List<Text> {
  if links.value() is some(ids) { ids } else { [] }
}

// A longer list would be slow to draw at each key. `find_links` puts a link whose whole name was
// typed first, so none is out of reach.
const max_suggestions = 100

pub fn suggestions(network: Network, found: [Text]) -> List<Option> {
  as_options(network, found[..min(found.size, max_suggestions)])
}

pub fn as_options(network: Network, ids: [Text]) -> List<Option> {
  ids.map(id => Option { value: id, label: network.link_name(id) })
}
