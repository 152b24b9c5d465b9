// One job: what it does to each service and to other jobs, and its history.
import calls
import widgets/dialog
import ../../share/network { Network }
import ../../share/risks
import ../../share/wording { job_code }
import ../../src/board { Board, Job, ListedJob }
import ../../src/history
import ../../src/jobs
import ./coded_link { CodedHeading, CodedLink }
import ./job_actions { JobButtons, JobDialog, Question }
import ./job_card { byline, StageBadge, Timing }
import ./layout { Shell }
import ./link_names { LinkNames }
import ./log_screen { Entries }
import ./service_card { AffectedServices }
import ./verdict { BringsBack, Verdict }

view JobScreen(number: Int) at "/jobs/{number}" in Shell {
  live detail = await Server.history.job(number)
  live network = @detail.board.network
  live job = @detail.listed.job
  live at_risk = risks.of_taking(@network, @job.work.links)
  var question: Question? = none

  <title>"{job_code(number)} {@job.work.title}"</title>
  <JobHeader listed={@detail.listed}>
    <JobButtons shown={@detail.listed} is_blocked={@at_risk.size > 0} on.ask={@question = value}/>
  </JobHeader>
  <div class="columns top">
    <div class="card stack">
      <h2>"Links it takes down"</h2>
      <LinkNames names={@detail.link_names}/>
      if not @job.work.notes.is_blank() { <p class="notes">{@job.work.notes}</p> }
      if @job.stage is :running {
        <Timing job={@job}/>
        <BringsBack network={@network} ending={:job(number)}/>
      }
      if @job.stage is :waiting {
        <Verdict network={@network} links={@job.work.links} at_risk={@at_risk}/>
      }
      <KnockOn current={@detail.board} job={@job}/>
    </div>
    <div class="card stack">
      <h2>"History"</h2>
      <Entries entries={@detail.entries}/>
    </div>
  </div>
  if @job.stage is :waiting | :running {
    is_forecast = @job.stage is :waiting
    <section>
      <h2>
        if is_forecast { "If it started now" } else { "Services on its links" }
      </h2>
      <AffectedServices network={@network} links={@job.work.links} is_forecast={is_forecast}/>
    </section>
  }
  if @question is some(question) {
    <JobDialog network={@network} question={question} on.close={@question = none}/>
  }
}

view JobHeader(listed: ListedJob, children: view()) {
  live job = listed.job
  live decision = calls.deciding_on(@job)

  fn cancel() {
    title = "Cancel {job_code(@job.number)} {@job.work.title}?"
    if await dialog.confirm(title, accept: "Cancel it", decline: "Keep it", is_destructive: true) {
      await Server.jobs.cancel(@decision.seen)
    }
  }

  <header>
    <hgroup>
      <h1><CodedHeading of={:job(@job.number)} title={@job.work.title}/></h1>
      <p class="row"><StageBadge stage={@job.stage}/>{byline(listed)}</p>
    </hgroup>
    if listed.allowed.has(:cancel) {
      <button class="ghost" on.click={await cancel()}>"Cancel job"</button>
    }
    if listed.allowed.has(:update) { <a class="button" href="/jobs/{@job.number}/edit">"Edit"</a> }
    children()
  </header>
}

// The waiting jobs that this one is in the way of, or would be.
view KnockOn(current: Board, job: Job) {
  live others = current.jobs.map(it => it.job).filter(it => is_in_the_way(current.network, job, it))

  if @others.is_empty() { return }

  <p class="knock-on">
    if job.stage is :running { "It's holding up " } else { "Starting it would block " }
    for i, other in @others {
      if i > 0 { " and " }
      <CodedLink to={:job(other.number)} title={other.work.title}/>
    }
    "."
  </p>
}

fn is_in_the_way(network: Network, job: Job, other: Job) -> Bool {
  spec ours = job.work.links
  spec theirs = other.work.links
  spec holds_up = job.stage is :running and risks.waits_for(network, theirs, job.number)
  spec would_block = job.stage is :waiting and risks.exclude_each_other(network, ours, theirs)
  claim result == (other.stage is :waiting and (holds_up or would_block))

  // `KnockOn` asks this of every open job, including the one that it's about.
  claim if other == job { not result }

  match (job.stage, other.stage) {
    (:running, :waiting) => risks.is_held_up_by(network, other.work.links, job.number)
    (:waiting, :waiting) => risks.are_rivals(network, job.work.links, other.work.links)
    else => false
  }
}
