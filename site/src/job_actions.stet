// The buttons that move a job on. Each asks first, since a live board can shift under the pointer.
import calls { Seen }
import icons { Icon }
import widgets/dialog
import widgets/toasts
import ../../share/network { Network }
import ../../share/risks
import ../../share/wording { job_code }
import ../../src/board { Job, ListedJob }
import ../../src/jobs
import ./link_names { names_of }
import ./verdict { describe_return, Verdict }

pub table Step | verb: Str   | accept: Str    | outcome: Str {
  start        | "Start"     | "Start job"    | "has started. You can take its links down."
  finish       | "Finish"    | "Finish job"   | "has finished."
  take_over    | "Take over" | "Take it over" | "is now yours."
}

// `job` is as it was when the button was pressed, which is what the person is agreeing to.
pub data Question { step: Step, job: Job, engineer: Text }

pub view JobButtons(shown: ListedJob, is_blocked: Bool, on.ask: Question) {
  live code = job_code(shown.job.number)

  fn ask(step: Step) {
    on.ask(Question { step, job: shown.job, engineer: shown.engineer })
  }

  if shown.allowed.has(:take_over) {
    <button class="ghost" aria-label="Take over {@code}" on.click={ask(:take_over)}>
      "Take over"
    </button>
  }
  if shown.allowed.has(:finish) {
    <button aria-label="Finish {@code}" on.click={ask(:finish)}>
      <Icon name={icons.check}/>"Finish"
    </button>
  }
  if shown.allowed.has(:start) and not is_blocked {
    <button class="primary" aria-label="Start {@code}" on.click={ask(:start)}>
      <Icon name={icons.play}/>"Start"
    </button>
  }
}

// A screen draws this, and not a card, so that it stays open when someone else's change moves the
// card to another lane. A question that just vanished could be taken for a job that has started.
pub view JobDialog(network: Network, question: Question, on.close) {
  live job = question.job
  live links = @job.work.links
  live title = "{question.step.verb} {job_code(@job.number)} {@job.work.title}?"
  live at_risk = risks.of_taking(network, @links)
  live is_blocked = question.step is :start and @at_risk.size > 0

  <dialog.AlertDialog aria-label={@title} on.close={on.close()}>
    <form
      on.submit={
        await send(question)
        on.close()
      }
    >
      <h2>{@title}</h2>
      match question.step {
        :start => {
          <p>"This takes down {names_of(network, @links)}."</p>
          <Verdict network={network} links={@links} at_risk={@at_risk}/>
        }
        :finish => <p>
          "Only finish once the work is done. {describe_return(network, :job(@job.number), @links)}"
        </p>
        :take_over => <p>"You'll be running it in place of {question.engineer}."</p>
      }
      <footer>
        <button type="button" on.click={on.close()}>"Go back"</button>
        <button class="primary" disabled={@is_blocked}>{question.step.accept}</button>
      </footer>
    </form>
  </dialog.AlertDialog>
}

fn send(question: Question) {
  // allow(unchecked-edit): The dialog shows this copy of the job, which no refresh changes.
  seen = Seen.of(question.job)
  match question.step {
    :start => await Server.jobs.start(seen)
    :finish => await Server.jobs.finish(seen)
    :take_over => await Server.jobs.take_over(seen)
  }

  toasts.show("{job_code(question.job.number)} {question.step.outcome}", kind: :success)
}
