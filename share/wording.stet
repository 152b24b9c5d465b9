// Sentences that both the server's refusals and the page use.
import ./network { Cause, Network }
import ./risks { LostPath, Risk }

pub fn job_code(number: Int) -> Text { "J-{number}" }

pub fn fault_code(number: Int) -> Text { "F-{number}" }

pub fn code_of(cause: Cause) -> Text {
  match cause {
    :job(number) => job_code(number)
    :fault(number) => fault_code(number)
  }
}

pub fn codes(causes: [Cause]) -> Text { listed(causes.map(code_of)) }

// Gives "a", "a and b" or "a, b and c".
pub fn listed(items: [Text]) -> Text {
  last = items.last() else return ""
  if items.size == 1 { last } else { "{items[..items.size - 1].join(", ")} and {last}" }
}

// One trunk can carry hundreds of services, which are too many for a sentence.
pub fn first_few(items: [Text]) -> Text {
  if items.size <= 5 { listed(items) } else { "{items[..4].join(", ")} and {items.size - 4} more" }
}

pub fn describe_risks(network: Network, at_risk: [Risk]) -> Text {
  shown = min(at_risk.size, 3)
  sentences = at_risk[..shown].map(risk => describe_risk(network, risk)).join(" ")
  others = at_risk[shown..].map(risk => risk.service)
  if others.is_empty() {
    sentences
  } else {
    "{sentences} It would also cut off {first_few(others)}."
  }
}

fn describe_risk(network: Network, risk: Risk) -> Text {
  if risk.other_paths.is_empty() {
    return "It takes down every path of {risk.service} by itself."
  }

  reasons = risk.other_paths.map(path => describe_lost_path(network, path))
  "It would cut off {risk.service}: {reasons.join("; ")}."
}

fn describe_lost_path(network: Network, path: LostPath) -> Text {
  causes = path.causes.map(cause => "{code_of(cause)} ({network.title_of(cause)})")
  "“{path.name}” is down for {listed(causes)}"
}

expect listed([]) == "" and listed(["a"]) == "a" and listed(["a", "b", "c"]) == "a, b and c"
expect first_few(["a", "b", "c", "d", "e", "f"]) == "a, b, c, d and 2 more"
