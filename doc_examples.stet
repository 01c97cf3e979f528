// Checks that the worked examples in a Markdown manual are still true.

pub module

import ./src/reply

pub type Reply = reply.Reply
pub type Expected = reply.Expected
