// Links by their names, as a row of tags or in a sentence.
import ../../share/network { Network }
import ../../share/wording

pub view LinkNames(names: [Text]) {
  <ul class="link-names" aria-label="Links">
    for i, name in names key i { <li class="link-name">{name}</li> }
  </ul>
}

pub fn names_of(network: Network, links: [Text]) -> Text {
  wording.listed(links.map(id => network.link_name(id)))
}
