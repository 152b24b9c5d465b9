// The carrier's network, as both the server and the page see it.

// A form shows the message that follows each `where`.
pub type Name = Text
  where not it.is_blank() and it.char_count() <= 60, "Enter a name of up to 60 characters."

pub type Note = Text where it.char_count() <= 200, "Keep this to 200 characters."

pub data Link { name: Name, note: Note = "" }

pub data Network {
  links: Map<Text, Link> = Map(),  // by id
}
