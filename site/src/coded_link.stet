// A job or a fault by its code and its title, as in "J-1 Repair splice".
import ../../share/network { Cause }
import ../../share/wording { code_of }

// Rule 26: this leads to that job's or that fault's own screen.
pub view CodedLink(to: Cause, title: Str, is_heading: Bool = false) {
  <a href={address_of(to)}>
    if is_heading { <CodedHeading of={to} title={title}/> } else { "{code_of(to)} {title}" }
  </a>
}

// The words of a heading, where the title stands out from the code.
pub view CodedHeading(of: Cause, title: Str) {
  <span class="muted">"{code_of(of)} "</span>{title}
}

fn address_of(cause: Cause) -> Href {
  match cause {
    :job(number) => "/jobs/{number}"
    :fault(number) => "/faults/{number}"
  }
}
