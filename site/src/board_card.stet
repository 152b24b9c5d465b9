// What a job's card and a fault's have in common.
import ../../share/network { Cause, Network }
import ./coded_link { CodedLink }
import ./link_names { LinkNames }

pub view BoardCard(
  network: Network,
  of: Cause,
  title: Str,
  links: [Text],
  children: view(),
  byline: view(),
  buttons: view(),
  ...article,
) {
  <article class="card" ...>
    <h3><CodedLink to={of} title={title} is_heading={true}/></h3>
    <LinkNames names={links.map(id => network.link_name(id))}/>
    children()
    <div class="row">
      <p class="muted byline">byline()</p>
      buttons()
    </div>
  </article>
}
