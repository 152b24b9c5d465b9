// Helpers that build parts of a network. A link is a letter here, so "ab" is a path or a job with
// the links a and b.
import ./network { Fault, Path, Service, Work }

pub fn letters(text: Str) -> List<Text> { text.bytes.map(letter => "{Char(letter)}") }

pub fn service_with(name: Str, paths: [Str]) -> Service {
  numbered =
    List.filled_by(paths.size, id => Path { id, name: paths[id], links: letters(paths[id]) })
  Service { name, paths: numbered }
}

pub fn work_on(links: Str) -> Work { Work { title: links, links: letters(links) } }

pub fn fault_on(links: Str) -> Fault { Fault { title: links, links: letters(links) } }
