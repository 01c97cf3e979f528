// Words an example's new reply.

import ./layout { Layout, Splice }
import ./reply { Expected, Reply }
import ./syntax { Syntax }

// What to change in the manual, and what the example is then meant to expect.
pub data Draft { splices: List<Splice>, expected: Expected }

// The reply has to have been tidied. Returns none if the old one's wildcards can't be kept.
pub fn draft_reply(before: Expected, layout: Layout, reply: Reply, syntax: Syntax) -> Draft? {
  if before.has_wildcard() { return none }
  Draft {
    splices: [layout.splice(0, layout.reply.size, written_lines(reply, syntax))],
    expected: Expected(reply, syntax.wildcard),
  }
}

fn written_lines(reply: Reply, syntax: Syntax) -> List<Text> {
  text: Text = match reply {
    :output("") => return []
    :output(output) => output
    :error(message) => "{syntax.error.trim_end()} {message}"
  }

  text.split('\n').map(line => copy line)
}
