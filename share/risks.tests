import ./network { letters, service_with, work_on }

fn network_with(paths: [Str], running: [Str]) -> Network {
  var built = Network {}
  built.services["bank"] = service_with("Bank", paths)
  for i, links in running { built.running[i + 1] = work_on(links) }
  built
}

test "a job on a path that's already down takes nothing more" {
  expect of_taking(network_with(["ab", "cd"], ["a"]), letters(each("a", "b", "z"))).size == 0
}

test "a blocked job names the jobs on the other paths, and not one that's only on its own" {
  found =
    of_taking(network_with(["ab", "cd", "ef", "g"], ["a", "c", "d", "ce", "z"]), letters("bg"))
  other_paths: List<LostPath> = [
    LostPath { name: "cd", jobs: [2, 3, 4] },
    LostPath { name: "ef", jobs: [4] },
  ]
  expect found.values() == [Risk { service: "Bank", other_paths }]
}

test "a job on a link that every path shares has nobody to wait for" {
  found = of_taking(network_with(["ab", "ac"], []), letters("a"))
  expect found.values() == [Risk { service: "Bank", other_paths: [] }]
}

test "with no services, nothing is at risk" { expect of_taking(Network {}, letters("a")).size == 0 }
