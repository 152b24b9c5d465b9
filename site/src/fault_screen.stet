// One fault, open or cleared. Every link to a fault leads here.
import locale
import ../../share/wording { fault_code }
import ../../src/history { Signed }
import ./coded_link { CodedHeading }
import ./layout { Shell }
import ./link_names { LinkNames }

view FaultScreen(number: Int) at "/faults/{number}" in Shell {
  live fault = await Server.history.fault(number)

  <title>"{fault_code(number)} {@fault.title}"</title>
  <header>
    <hgroup>
      <h1><CodedHeading of={:fault(number)} title={@fault.title}/></h1>
      <p class="row">
        if @fault.cleared is none {
          <span class="badge danger">"Still open"</span>
        } else {
          <span class="badge success">"Cleared"</span>
        }
      </p>
    </hgroup>
  </header>
  <div class="columns top">
    <div class="card stack">
      <h2>"Links"</h2>
      <LinkNames names={@fault.links}/>
      if not @fault.notes.is_blank() { <p class="notes">{@fault.notes}</p> }
    </div>
    <div class="card stack">
      <h2>"History"</h2>
      <SignedLine deed="Reported" signed={@fault.reported}/>
      if @fault.cleared is some(cleared) { <SignedLine deed="Cleared" signed={cleared}/> }
    </div>
  </div>
}

view SignedLine(deed: Str, signed: Signed) {
  <p class="signed">
    "{deed} by "
    <b>{signed.person}</b> <span class="muted">" · {locale.date_time(signed.at)}"</span>
  </p>
}
