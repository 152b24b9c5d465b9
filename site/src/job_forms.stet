// Adding a job and editing one, with a forecast that follows the ticks.
import drafts
import editing { Draft }
import icons { Icon }
import router
import ../../share/network { Network, Work }
import ../../share/risks
import ../../share/wording { job_code }
import ../../src/board
import ../../src/history
import ../../src/jobs
import ./layout { DraftButtons, Field, Shell }
import ./link_picker { chosen_links, LinkPicker }
import ./service_card { AffectedServices }
import ./verdict { Verdict }

pub view NewJobButton() {
  <a class="button primary" href="/jobs/new"><Icon name={icons.plus}/>"New job"</a>
}

view NewJob() at "/jobs/new" in Shell {
  live current = await Server.board.current()
  var draft = Draft<Work>.blank()

  <title>"New job"</title>
  <h1>"New job"</h1>
  <div class="editor">
    <form
      class="card"
      edits={edit @draft}
      key={1}
      on.submit={
        number = await Server.jobs.add(form)
        router.push("/jobs/{number}")
      }
    >
      <WorkFields network={@current.network} work={edit @draft}/>
      <drafts.Autosave name="job"/>
      <DraftButtons accept="Add job" on.cancel={router.push("/")}/>
    </form>
    <Forecast network={@current.network} links={chosen_links(@draft.links)}/>
  </div>
}

view EditJob(number: Int) at "/jobs/{number}/edit" in Shell {
  live detail = await Server.history.job(number)
  var draft = Draft.of(@detail.listed.job.work)

  <title>"Edit {job_code(number)}"</title>
  <h1>"Edit {job_code(number)}"</h1>
  <div class="editor">
    <form
      class="card"
      edits={edit @draft}
      key={number}
      on.submit={
        await Server.jobs.update(number, form)
        router.push("/jobs/{number}")
      }
    >
      <WorkFields network={@detail.board.network} work={edit @draft}/>
      <drafts.Autosave name="job"/>
      <DraftButtons accept="Save" on.cancel={router.push("/jobs/{number}")}/>
    </form>
    <Forecast network={@detail.board.network} links={chosen_links(@draft.links)}/>
  </div>
}

view WorkFields(network: Network, edit work: Draft<Work>) {
  <Field label="Title" value={edit @work.title} required autocomplete="off"/>
  <LinkPicker network={network} legend="Links it takes down" links={edit @work.links}/>
  <Field label="Expected minutes (optional)" inputmode="numeric" value={edit @work.minutes}/>
  <div><label>"Notes (optional)" <textarea value={edit @work.notes}></textarea></label></div>
}

view Forecast(network: Network, links: [Text]) {
  <aside class="stack">
    <h2>"If it started now"</h2>
    if links.is_empty() {
      <p class="muted">"Tick a link to see what becomes of the services that use it."</p>
    } else {
      <Verdict network={network} links={links} at_risk={risks.of_taking(network, links)}/>
      <AffectedServices network={network} links={links} is_forecast={true}/>
    }
  </aside>
}
