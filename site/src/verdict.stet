// What taking some links down would do, or bringing them back, in words.
import icons { Icon }
import ../../share/network { Cause, Handback, Network }
import ../../share/risks { Risk }
import ../../share/wording
import ./coded_link { CodedLink }
import ./link_names { names_of }

// `at_risk` is what `risks.of_taking` gives for these links.
pub view Verdict(network: Network, links: [Text], at_risk: Map<Text, Risk>) {
  // Those that no wait will mend come first, so that one of them always shows.
  live sorted =
    at_risk.values().sorted_by(risk => (not risk.other_paths.is_empty(), risk.service[..]))
  live shown = min(@sorted.size, 3)

  if at_risk.size == 0 {
    <AllClear exposed={risks.left_on_last_path(network, links)}/>
  }
  for risk in @sorted[..@shown] key risk.service { <RiskNote network={network} risk={risk}/> }
  if @sorted.size > @shown {
    <details>
      <summary>"And {(@sorted.size - @shown).with_noun("more service", "more services")}"</summary>
      for risk in @sorted[@shown..] key risk.service { <RiskNote network={network} risk={risk}/> }
    </details>
  }
}

view AllClear(exposed: [Text]) {
  if exposed.is_empty() {
    <div class="verdict is-safe">
      <Icon name={icons.shield_check}/>
      <p>"No service loses its last spare path."</p>
    </div>
  } else {
    <div class="verdict is-tight">
      <Icon name={icons.triangle_alert}/>
      <p>"Leaves " <b>{wording.first_few(exposed)}</b> " with one path."</p>
    </div>
  }
}

view RiskNote(network: Network, risk: Risk) {
  <div class="verdict is-blocked">
    <Icon name={icons.octagon_x}/>
    <div>
      if risk.is_down {
        <p><b>{risk.service}</b> " is already down."</p>
        <p>"Until it's back, only its links that have an open fault can be worked on."</p>
      } else {
        <p>"Would cut off " <b>{risk.service}</b> "."</p>
      }
      if risk.other_paths.is_empty() {
        <p>
          "It takes every path by itself, so waiting won't help. It needs fewer links, or the service needs another path."
        </p>
      }
      for path in risk.other_paths key path.name {
        <p>
          "“{path.name}” is down for "
          for i, cause in path.causes key wording.code_of(cause) {
            if i > 0 { " and " }
            <CodedLink to={cause} title={network.title_of(cause)}/>
          }
          "."
        </p>
      }
    </div>
  </div>
}

pub view BringsBack(network: Network, ending: Cause) {
  live names = network.brought_back_by(ending)

  if @names.is_empty() { return }

  <div class="verdict is-safe brings-back">
    <Icon name={icons.shield_check}/>
    <p>
      if ending is :job(_) { "Finishing it brings back " } else { "Clearing it brings back " }
      <b>{wording.listed(@names)}</b>
      "."
    </p>
  </div>
}

// Says which of a running job's or an open fault's links would come back up, and what would keep
// the rest down.
pub fn describe_return(network: Network, ending: Cause, links: [Text]) -> Text {
  Handback { freed, held } = network.handback(ending, links)
  coming_up = "{names_of(network, freed)} will count as up again."
  if held.is_empty() { return coming_up }

  causes = network.causes_on(held)
  others = causes.filter(cause => cause != ending)
  reason = if causes.all(cause => cause is :job(_)) { "other work" } else { wording.codes(others) }
  staying_down = "{names_of(network, held)} will stay down for {reason}."
  if freed.is_empty() { staying_down } else { "{coming_up} {staying_down}" }
}
