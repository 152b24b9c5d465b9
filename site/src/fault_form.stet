// Reporting a fault.
import drafts
import editing { Draft }
import icons { Icon }
import router
import widgets/toasts
import ../../share/network { Fault }
import ../../share/wording { fault_code }
import ../../src/account
import ../../src/board
import ../../src/faults
import ./layout { DraftButtons, Field, Shell }
import ./link_picker { LinkPicker }

pub view ReportButton() {
  <a class="button" href="/faults/new"><Icon name={icons.zap}/>"Report a fault"</a>
}

view NewFault() at "/faults/new" in Shell {
  live current = await Server.board.current()
  live me = await Server.account.me()
  var draft = Draft<Fault>.blank()

  <title>"Report a fault"</title>
  if @me.role is :observer {
    <h1>"Only an engineer or a lead can report a fault."</h1>
    return
  }

  <hgroup>
    <h1>"Report a fault"</h1>
    <p>
      "Its links count as down at once. It can't be edited, so clear a wrong one and report it again."
    </p>
  </hgroup>
  <form
    class="card"
    edits={edit @draft}
    key={1}
    on.submit={
      number = await Server.faults.report(form)
      toasts.show("{fault_code(number)} has been reported.", kind: :success)
      router.push("/")
    }
  >
    <Field label="Title" value={edit @draft.title} required autocomplete="off"/>
    <LinkPicker network={@current.network} legend="Links that are down" links={edit @draft.links}/>
    <div><label>"Notes (optional)" <textarea value={edit @draft.notes}></textarea></label></div>
    <drafts.Autosave name="fault"/>
    <DraftButtons accept="Report fault" on.cancel={router.push("/")}/>
  </form>
}
