// An open fault on the board, and the question that comes before it's cleared.
import icons { Icon }
import widgets/dialog
import widgets/relative_time { RelativeTime }
import widgets/toasts
import ../../share/network { Network }
import ../../share/wording { fault_code }
import ../../src/board { OpenFault }
import ../../src/faults
import ./board_card { BoardCard }
import ./verdict { BringsBack, describe_return }

pub view FaultCard(network: Network, open: OpenFault, may_clear: Bool, on.clear) {
  <BoardCard
    class="fault"
    id="fault-{open.number}"
    network={network}
    of={:fault(open.number)}
    title={open.fault.title}
    links={open.fault.links}
  >
    <BringsBack network={network} ending={:fault(open.number)}/>
    view byline() {
      "Reported by {open.reporter} · " <RelativeTime at={open.since} is_past={true}/>
    }
    view buttons() {
      if may_clear {
        <button aria-label="Clear {fault_code(open.number)}" on.click={on.clear()}>
          <Icon name={icons.check}/>"Clear"
        </button>
      }
    }
  </BoardCard>
}

// The board draws this, and not a card, so that it stays open if someone else clears the fault.
pub view ClearDialog(network: Network, open: OpenFault, on.close) {
  live title = "Clear {fault_code(open.number)} {open.fault.title}?"
  live outcome = describe_return(network, :fault(open.number), open.fault.links)

  <dialog.AlertDialog aria-label={@title} on.close={on.close()}>
    <form
      on.submit={
        await Server.faults.clear(open.number)
        toasts.show("{fault_code(open.number)} has been cleared.", kind: :success)
        on.close()
      }
    >
      <h2>{@title}</h2>
      <p>"A fault that's cleared can't be reopened. {@outcome}"</p>
      <footer>
        <button type="button" on.click={on.close()}>"Go back"</button>
        <button class="primary">"Clear fault"</button>
      </footer>
    </form>
  </dialog.AlertDialog>
}
