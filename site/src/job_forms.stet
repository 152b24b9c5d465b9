// Adding a job and editing one, with a forecast that follows the ticks.
import drafts
import editing { Draft }
import icons { Icon }
import router
import ../../share/network { LinkIds, Network, Work }
import ../../share/risks
import ../../share/wording { job_code }
import ../../src/board
import ../../src/history
import ../../src/jobs
import ./layout { DraftButtons, Field, Shell }
import ./service_card { AffectedServices }
import ./verdict { Verdict }

pub view NewJobButton() {
  <a class="button primary" href="/jobs/new"><Icon name={icons.plus}/>"New job"</a>
}

view NewJob() at "/jobs/new" in Shell {
  live current = await Server.board.current()
  var draft = Draft<Work>.blank()

  <title>"New job"</title>
  <h1>"New job"</h1>
  <div class="editor">
    <form
      class="card"
      edits={edit @draft}
      key={1}
      on.submit={
        number = await Server.jobs.add(form)
        router.push("/jobs/{number}")
      }
    >
      <WorkFields network={@current.network} work={edit @draft}/>
      <drafts.Autosave name="job"/>
      <DraftButtons accept="Add job" on.cancel={router.push("/")}/>
    </form>
    <Forecast network={@current.network} links={ticked(@draft.links)}/>
  </div>
}

view EditJob(number: Int) at "/jobs/{number}/edit" in Shell {
  live detail = await Server.history.job(number)
  var draft = Draft.of(@detail.listed.job.work)

  <title>"Edit {job_code(number)}"</title>
  <h1>"Edit {job_code(number)}"</h1>
  <div class="editor">
    <form
      class="card"
      edits={edit @draft}
      key={number}
      on.submit={
        await Server.jobs.update(number, form)
        router.push("/jobs/{number}")
      }
    >
      <WorkFields network={@detail.board.network} work={edit @draft}/>
      <drafts.Autosave name="job"/>
      <DraftButtons accept="Save" on.cancel={router.push("/jobs/{number}")}/>
    </form>
    <Forecast network={@detail.board.network} links={ticked(@draft.links)}/>
  </div>
}

fn ticked(links: Draft<LinkIds>) -> List<Text> {
  if links.value() is some(ids) { ids } else { [] }
}

view WorkFields(network: Network, edit work: Draft<Work>) {
  <Field label="Title" value={edit @work.title} required autocomplete="off"/>
  <LinkPicker network={network} legend="Links it takes down" links={edit @work.links}/>
  <Field label="Expected minutes (optional)" inputmode="numeric" value={edit @work.minutes}/>
  <div><label>"Notes (optional)" <textarea value={edit @work.notes}></textarea></label></div>
}

pub view LinkPicker(network: Network, legend: Str, edit links: Draft<LinkIds>) {
  var search = ""
  live chosen = ticked(@links)

  // A ticked link always shows, even one that has been removed, so that none is saved unseen.
  live found = network.find_links(@search)
  live shown = @found + @chosen.filter(id => not @found.has(id))

  <fieldset class="picker">
    <legend>"{legend} " <span class="muted">"({@chosen.size} ticked)"</span></legend>
    <input
      type="search"
      aria-label="Find a link"
      placeholder="Find a link"
      value={edit @search}
      on.keydown.enter.prevent={}
    />
    <div class="choices">
      if @found.is_empty() { <p class="muted">"No links were found."</p> }
      for id in @shown {
        <label>
          <input
            type="checkbox"
            aria-label={network.link_name(id)}
            value={id}
            checked={edit @links}
          />
          <span class="link-name">{network.link_name(id)}</span>
          <span class="muted note">{network.links.get(id)?.note else ""}</span>
          if not network.causes_on([id]).is_empty() { <span class="badge danger">"Down"</span> }
        </label>
      }
    </div>
  </fieldset>
}

view Forecast(network: Network, links: [Text]) {
  <aside class="stack">
    <h2>"If it started now"</h2>
    if links.is_empty() {
      <p class="muted">"Tick a link to see what becomes of the services that use it."</p>
    } else {
      <Verdict network={network} links={links} at_risk={risks.of_taking(network, links)}/>
      <AffectedServices network={network} links={links} is_forecast={true}/>
    }
  </aside>
}
