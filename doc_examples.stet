// Checks that the worked examples in a Markdown manual are still true.

pub module

import ./src/document as documents
import ./src/invalid
import ./src/reply
import ./src/syntax as syntaxes
import ./src/transcript

pub type LineNumber = transcript.LineNumber

pub type Marker = syntaxes.Marker

pub type Syntax = syntaxes.Syntax
pub type Reply = reply.Reply
pub type Expected = reply.Expected
pub type Document = documents.Document
pub type Section = documents.Section
pub type Step = documents.Step
pub type Role = documents.Role
pub type InvalidDocument = invalid.InvalidDocument
pub type Mistake = invalid.Mistake

// Lists a document's sections, setup and examples, without running anything.
pub fn extract(markdown: Str, syntax: Syntax = Syntax {}) -> Document fails InvalidDocument {
  documents.extract(markdown, syntax)
}
