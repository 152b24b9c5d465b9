// Sentences that both the server's refusals and the page use.
import ./network { Cause, Network }
import ./risks { LostPath, Risk }

pub fn job_code(number: Int) -> Text { "J-{number}" }

pub fn fault_code(number: Int) -> Text { "F-{number}" }

pub fn code_of(cause: Cause) -> Text {
  match cause {
    :job(number) => job_code(number)
    :fault(number) => fault_code(number)
  }
}

pub fn codes(causes: [Cause]) -> Text { listed(causes.map(code_of)) }

// Gives "a", "a and b" or "a, b and c".
pub fn listed(items: [Text]) -> Text {
  last = items.last() else return ""
  if items.size == 1 { last } else { "{items[..items.size - 1].join(", ")} and {last}" }
}

// One trunk can carry hundreds of services, which are too many for a sentence.
pub fn first_few(items: [Text]) -> Text {
  if items.size <= 5 { listed(items) } else { "{items[..4].join(", ")} and {items.size - 4} more" }
}

pub fn nothing_to_change(link_name: Str) -> Text {
  "No service uses {link_name}, so there's nothing to change."
}

// For a lead who confirms a replacement of this link too late.
pub fn look_again(link_name: Str) -> Text {
  "A service has begun or ceased to use {link_name}, so nothing was changed. Look at the list again."
}

pub fn describe_risks(network: Network, at_risk: [Risk]) -> Text {
  shown = min(at_risk.size, 3)
  var sentences = at_risk[..shown].map(risk => describe_risk(network, risk))
  up = at_risk[shown..].filter(risk => not risk.is_down).map(risk => risk.service)
  down = at_risk[shown..].filter(risk => risk.is_down).map(risk => risk.service)
  if not up.is_empty() { sentences.push("It would also cut off {first_few(up)}.") }
  if not down.is_empty() { sentences.push("Also already down: {first_few(down)}.") }
  sentences.join(" ")
}

fn describe_risk(network: Network, risk: Risk) -> Text {
  reasons = risk.other_paths.map(path => describe_lost_path(network, path)).join("; ")
  match (risk.is_down, risk.other_paths.is_empty()) {
    (false, false) => "It would cut off {risk.service}: {reasons}."
    (false, true) => "It takes down every path of {risk.service} by itself."
    (true, false) => "{risk.service} is already down: {reasons}."
    (true, true) => "{risk.service} is already down, and the job takes every one of its paths."
  }
}

fn describe_lost_path(network: Network, path: LostPath) -> Text {
  causes = path.causes.map(cause => "{code_of(cause)} ({network.title_of(cause)})")
  "“{path.name}” is down for {listed(causes)}"
}

expect listed([]) == "" and listed(["a"]) == "a" and listed(["a", "b", "c"]) == "a, b and c"
expect first_few(["a", "b", "c", "d", "e", "f"]) == "a, b, c, d and 2 more"
