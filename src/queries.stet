// A query's text holds people's data. It's private to this module, so no other can log, save or
// print it. Keep it that way: give Query no format, and no method that returns the text.
import ./shapes

pub type Query { text: Text }

pub fn Query.new(take text: Text) -> Query { Query { text } }

pub fn Query.shape(self) -> Text { shapes.of(@text) }
