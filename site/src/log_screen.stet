// Who did what, and when.
import locale
import ../../src/history { Entry }
import ../../src/state { Deed, PastService }
import ./coded_link { CodedLink }
import ./layout { Shell }

view LogScreen(before: Text? = none) at "/log" in Shell {
  live page = await Server.history.log(before)

  <title>"Log"</title>
  <header>
    <hgroup>
      <h1>"Log"</h1><p>"Every change to a job, a fault, a service or a link, newest first."</p>
    </hgroup>
  </header>
  if @page.entries.is_empty() { <p class="empty">"Nothing has happened yet."</p> }
  <Entries entries={@page.entries}/>
  <nav class="row" aria-label="Pages">
    if before is not none { <a href="/log">"Newest"</a> }
    if @page.next is some(next) { <a href="/log?before={next}" class="end">"Older"</a> }
  </nav>
}

pub view Entries(entries: [Entry]) {
  <ol class="entries">
    for entry in entries {
      <li class="deed-{entry.deed.name}">
        <time class="muted">{locale.date_time(entry.at)}</time>
        <p>
          <b>{entry.person}</b>
          " {verb(entry.deed)} "
          match entry.subject {
            :job(number) => <CodedLink to={:job(number)} title={entry.name}/>
            :service(_) => "the service {entry.name}"
            :link(_) => "the link {entry.name}"
            :fault(number) => <CodedLink to={:fault(number)} title={entry.name}/>
          }
        </p>
        if entry.was is some(service) { <FoldedService service={service}/> }
      </li>
    }
  </ol>
}

view FoldedService(service: PastService) {
  <details>
    <summary><span><b>{service.name}</b> " as it was before"</span></summary>
    if not service.note.is_blank() { <div class="note muted">{service.note}</div> }
    <dl>
      for i, path in service.paths key i {
        <dt>{path.name}</dt>
        <dd>
          for j, link in path.links key j { <span class="link-name">{link}</span> }
        </dd>
      }
    </dl>
  </details>
}

fn verb(deed: Deed) -> Text { deed.name.replace("_", " ") }
