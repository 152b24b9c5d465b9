// One job on the board.
import locale
import ../../share/network { Network }
import ../../share/risks { Risk }
import ../../src/board { Job, ListedJob }
import ../../src/state { Stage }
import ./board_card { BoardCard }
import ./job_actions { JobButtons, Question }
import ./verdict { BringsBack, Verdict }

pub view JobCard(network: Network, listed: ListedJob, at_risk: Map<Text, Risk>, on.ask: Question) {
  live job = listed.job

  <BoardCard
    class="job"
    id="job-{@job.number}"
    network={network}
    of={:job(@job.number)}
    title={@job.work.title}
    links={@job.work.links}
  >
    if @job.stage is :waiting {
      <Verdict network={network} links={@job.work.links} at_risk={at_risk}/>
    }
    if @job.stage is :running {
      <Timing job={@job}/>
      <BringsBack network={network} ending={:job(@job.number)}/>
    }
    view byline() { {byline(listed)} }
    view buttons() {
      <JobButtons shown={listed} is_blocked={at_risk.size > 0} on.ask={on.ask(value)}/>
    }
  </BoardCard>
}

pub view StageBadge(stage: Stage) {
  match stage {
    :waiting => <span class="badge">"Waiting"</span>
    :running => <span class="badge primary">"Running"</span>
    :finished => <span class="badge success">"Finished"</span>
    :canceled => <span class="badge muted">"Canceled"</span>
  }
}

pub fn byline(listed: ListedJob) -> Text {
  ListedJob { job, engineer, .. } = listed
  match (job.stage, expected_time(job)) {
    (:waiting, some(expected)) => "Added by {engineer} · about {locale.duration(expected)}"
    (:waiting, none) => "Added by {engineer}"
    (:running, _) => "Run by {engineer}"
    (:finished, _) => "Run by {engineer} · finished {locale.date_time(job.since)}"
    (:canceled, _) => "Added by {engineer} · canceled {locale.date_time(job.since)}"
  }
}

fn expected_time(job: Job) -> Duration? { job.work.minutes.map(minutes => 1m * minutes) }

// How long a job has been running, against its forecast.
pub view Timing(job: Job) {
  var now = Clock.now()

  // This device's clock may be behind the server's.
  live minutes = max(0, (@now - job.since).ms() / 60_000)

  task tick {
    loop {
      await sleep(10s)
      @now = Clock.now()
    }
  }

  <div class="timing">
    <p>
      <span>
        if @minutes == 0 { "Just started" } else { "Running for {locale.duration(1m * @minutes)}" }
      </span>
      if job.work.minutes is some(expected) {
        if @minutes > expected {
          <span class="badge warning">"{locale.duration(1m * (@minutes - expected))} over"</span>
        } else if @minutes < expected {
          <span class="muted">"{locale.duration(1m * (expected - @minutes))} to go"</span>
        }
      }
    </p>
    if job.work.minutes is some(expected) {
      <progress aria-label="Time used" value={min(@minutes, expected)} max={expected}></progress>
    }
  </div>
}
