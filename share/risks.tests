import ./samples { fault_on, letters, service_with, work_on }
import ./wording

fn network_with(paths: [Str], running: [Str], faults: [Str] = []) -> Network {
  var built = Network {}
  built.services["bank"] = service_with("Bank", paths)
  for i, links in running { built.running[i + 1] = work_on(links) }
  for i, links in faults { built.faults[i + 1] = fault_on(links) }
  built
}

test "a job on a path that's already down takes nothing more" {
  expect of_taking(network_with(["ab", "cd"], ["a"]), letters(each("a", "b", "z"))).size == 0
}

test "a blocked job names the jobs on the other paths, and not one that's only on its own" {
  found =
    of_taking(network_with(["ab", "cd", "ef", "g"], ["a", "c", "d", "ce", "z"]), letters("bg"))
  other_paths: List<LostPath> = [
    LostPath { name: "cd", causes: [:job(2), :job(3), :job(4)] },
    LostPath { name: "ef", causes: [:job(4)] },
  ]
  expect found.values() == [Risk { service: "Bank", is_down: false, other_paths }]
}

test "a blocked job names the faults on the other paths too, and not one that's only on its own" {
  found = of_taking(network_with(["ab", "cd"], ["c"], faults: ["a", "d"]), letters("ab"))
  other_paths: List<LostPath> = [LostPath { name: "cd", causes: [:job(1), :fault(2)] }]
  expect found.values() == [Risk { service: "Bank", is_down: true, other_paths }]
}

test "a service that's down lets a job have just those of its links that have a fault" {
  bank = network_with(["ab", "cd"], ["a"], faults: ["c"])
  expect of_taking(bank, letters(each("c", "z", "cz"))).size == 0
  expect of_taking(bank, letters(each("a", "b", "d", "cd", "az"))).has("bank")
}

test "a refusal never says that a service that's down would be cut off" {
  var built = network_with(["a", "b"], [], faults: ["a"])
  built.services["depot"] = service_with("Depot", ["ab"])
  built.services["farm"] = service_with("Farm", ["ab", "ac"])
  built.services["mill"] = service_with("Mill", ["ab"])
  built.services["zoo"] = service_with("Zoo", ["b"])
  expect wording.describe_risks(built, of_taking(built, letters("b")).values())
    == [
      "It would cut off Bank: “a” is down for F-1 (a).",
      "Depot is already down, and the job takes every one of its paths.",
      "Farm is already down: “ac” is down for F-1 (a).",
      "It would also cut off Zoo.",
      "Also already down: Mill.",
    ].join(" ")
}

test "a job on a link that every path shares has nobody to wait for" {
  found = of_taking(network_with(["ab", "ac"], []), letters("a"))
  expect found.values() == [Risk { service: "Bank", is_down: false, other_paths: [] }]
}

test "two jobs are rivals only if each could start by itself" {
  bank = network_with(["a", "b"], [])
  expect are_rivals(bank, letters("a"), letters("b"))
  (first, second) = each(("a", "a"), ("ab", "a"), ("a", "ab"))
  expect not are_rivals(bank, letters(first), letters(second))
}

test "a running job only holds up a job that's blocked, and from a path that it would leave alone" {
  bank = network_with(["ab", "c", "d"], ["a", "c", "z"])
  expect [1, 2, 3, 4].filter(number => is_held_up_by(bank, letters("d"), number)) == [1, 2]
  expect [1, 2, 3, 4].filter(number => is_held_up_by(bank, letters("bd"), number)) == [2]
  expect not is_held_up_by(bank, letters("b"), 2)
}

test "a running job holds up the repair of an only path, if that takes another service's last one" {
  var built = network_with(["a", "b"], ["a"])
  built.services["zoo"] = service_with("Zoo", ["z"])
  expect not is_held_up_by(built, letters("bz"), 1)
  built.faults[1] = fault_on("z")
  expect is_held_up_by(built, letters("bz"), 1)
}

test "with no services, nothing is at risk" { expect of_taking(Network {}, letters("a")).size == 0 }

// Six links are few enough that paths and jobs often share them. Each bit is one link.
type LinkBits = Int where 1 <= it <= 63

fn spell(bits: Int) -> Text {
  var word = ""
  for i, letter in letters("abcdef") {
    if ((bits >> i) & 1) == 1 { word.add(letter) }
  }

  word
}

test "a forecast matches a plain count of the paths" (
  first: LinkBits,
  others: List<LinkBits>,
  running: LinkBits?,
  broken: LinkBits?,
  taken: LinkBits,
) {
  paths = [first] + others
  words = paths.map(bits => spell(bits))
  var built = network_with(words.map(word => word[..]), [])
  if running is some(bits) { built.running[1] = work_on(spell(bits)) }
  if broken is some(bits) { built.faults[1] = fault_on(spell(bits)) }

  faulty = broken else 0
  down = (running else 0) | faulty
  up_now = paths.count(bits => (bits & down) == 0)
  up_then = paths.count(bits => (bits & (down | taken)) == 0)
  links = letters(spell(taken))
  is_blocked = up_then == 0 and paths.any(bits => (bits & taken & ~faulty) != 0)
  expect of_taking(built, links).values().map(risk => risk.is_down)
    == if is_blocked { [up_now == 0] } else { [] }
  expect left_on_last_path(built, links).has("Bank") == (up_now > 1 and up_then == 1)
}
