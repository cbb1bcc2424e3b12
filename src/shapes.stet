// A query's shape is its text with the values removed. Queries that differ only in their values,
// comments, spacing, case or the length of a list have the same shape.
import sql
import ./comments
import ./cut_offs { Extent }

type Part = value | name(Text) | operator(Text) | punctuation(Text)

type Shape {
  parts: List<Part> = [],
  item_start: Size = 0,                // where the current item of the innermost list begins
  outer_item_starts: List<Size> = [],  // the same for the list around each open bracket
  statement_start: Size = 0,
  is_setting: Bool = false,  // whether this statement changes one of Postgres's settings
}

// These are followed by an expression, so a minus after one is a sign, and a parenthesis isn't a
// call.
const keywords = Set.of([
  "and", "as", "between", "by", "case", "else", "exists", "from", "having", "in", "join", "limit",
  "not", "offset", "on", "or", "returning", "select", "set", "then", "to", "using", "values",
  "when", "where",
])

// Returns the shape as it's shown and saved.
pub fn of(query: Str, extent: Extent) -> Text { extent.shorten(without_values(query, extent)) }

fn without_values(query: Str, extent: Extent) -> Text {
  // The quotes in a comment mustn't pass for the end of a string.
  uncommented = comments.blank_out(query, extent)
  var shape = Shape {}, is_adjacent = false, rest = uncommented[..]
  for token in sql.tokens(query) {
    rest = rest[token.text.size..]
    match token.kind {
      :space | :line_comment | :block_comment | :hint => {}
      :number | :parameter => shape.add_number(is_adjacent)
      :string => shape.add_string(is_adjacent)
      _ if shape.is_in_setting_value() and token.text != ";" => shape.add_value()
      :word => shape.add_word(token.text.lower_ascii(), is_adjacent)
      :quoted_name => shape.parts.push(:name(token.text))
      :symbol => shape.add_symbol(token.text, is_adjacent)
    }

    shape.drop_repeated_item()
    if token.kind is :string and may_end_later(token.text, rest, extent) { break }
    is_adjacent = token.kind is not (:space | :line_comment | :block_comment | :hint)
  }

  // Postgres cuts a long query off, perhaps in the middle of a list.
  while shape.back(1) is some(:punctuation(";" | ",")) { shape.drop(1) }
  shape.text()
}

// Where standard_conforming_strings is off, \' doesn't end a string. We can't see another session's
// setting, so what looks like the rest of the query may be more of the value.
fn may_end_later(string: Str, rest: Str, extent: Extent) -> Bool {
  string.starts_with("'")
    and string.contains(`\'`)
    and (rest.contains("'") or extent.may_lack_end())
}

// Returns the last part if `distance` is 1, the one before it if it's 2, and so on.
fn Shape.back(self, distance: Int) -> read Part? { @parts.get(@parts.size - distance) }

fn Shape.drop(edit self, count: Size) { @parts.truncate(@parts.size - count) }

// Whether a SET here would name a setting, and not a column or a property of a table.
fn Shape.may_start_setting(self) -> Bool {
  @parts[@statement_start..] is []
    | [:name("alter"), :name("role" | "user" | "database" | "system"), ..]
}

// A setting takes a word or a quoted name as a string, as in `set app.member to "ann"` or
// `set role ann`. So its value is all of the rest of the statement.
fn Shape.is_in_setting_value(self) -> Bool {
  @is_setting and match @back(1) {
    some(:value | :name("to") | :operator("=")) => true
    some(:name("role" | "authorization" | "zone")) => @back(2) is some(:name(_))
    else => false
  }
}

fn Shape.add_number(edit self, is_adjacent: Bool) {
  if is_adjacent and @back(1) is some(:punctuation(".")) { @drop(1) }

  if @back(1) is some(:operator("-" | "+")) {
    is_sign = match @back(2) {
      none | some(:operator(_)) => true
      some(:value) => false
      some(:name(word)) => keywords.has(word)
      some(:punctuation(mark)) => mark is "(" | "[" | ","
    }

    if is_sign { @drop(1) }
  }

  @add_value()
}

// A string may have a prefix, as in x'ff' and u&'\0061'.
fn Shape.add_string(edit self, is_adjacent: Bool) {
  if is_adjacent and @back(1) is some(:name("b" | "n" | "x")) {
    @drop(1)
  } else if is_adjacent and @back(1) is some(:operator("&")) and @back(2) is some(:name("u")) {
    @drop(2)
  }

  @add_value()
}

fn Shape.add_value(edit self) {
  if @back(1) is some(:value) { return }  // It's another piece of the same one.
  @parts.push(:value)
}

fn Shape.add_word(edit self, word: Str, is_adjacent: Bool) {
  // The tokenizer splits 0x1f and 1_000 into a number and a word.
  is_rest_of_number = is_adjacent and (word.starts_with("_") or is_radix_digits(word))
  if is_rest_of_number and @back(1) is some(:value) { return }

  if word is "true" | "false" | "null" and @back(1) is not some(:name("is" | "not")) {
    return @add_value()
  }

  if word == "set" and @may_start_setting() { @is_setting = true }
  @parts.push(:name(word))
}

fn is_radix_digits(word: Str) -> Bool {
  word.get(0) is some('x' | 'o' | 'b')
    and word.bytes[1..].all(byte => byte == '_' or byte.to_digit(16) is not none)
}

fn Shape.add_symbol(edit self, symbol: Str, is_adjacent: Bool) {
  match symbol {
    "(" | "[" => {
      @parts.push(:punctuation(symbol))
      @outer_item_starts.push(@item_start)
      @item_start = @parts.size
    }
    ")" | "]" => {
      @parts.push(:punctuation(symbol))
      if @outer_item_starts.pop() is some(start) { @item_start = start }
    }
    "," => {
      @parts.push(:punctuation(symbol))
      @item_start = @parts.size
    }
    ":" if is_adjacent and @back(1) is some(:punctuation(":")) => {
      @drop(1)
      @parts.push(:punctuation("::"))
    }
    ";" => {
      @parts.push(:punctuation(symbol))
      @statement_start = @parts.size
      @item_start = @parts.size
      @outer_item_starts.clear()
      @is_setting = false
    }
    "." | ":" => @parts.push(:punctuation(symbol))
    // A plus or a minus stays apart, since it may turn out to be a sign, as in a=-1.
    "+" | "-" => @parts.push(:operator(symbol))
    _ if is_adjacent and @back(1) is some(:operator(start)) => {
      @parts[@parts.size - 1] = :operator("{start}{symbol}")
    }
    else => @parts.push(:operator(symbol))
  }
}

// Drops the current item and its comma, if it holds data and repeats the whole item before it.
fn Shape.drop_repeated_item(edit self) {
  item = @parts[@item_start..]
  comma = @item_start - 1
  previous_start = Size.of(comma - item.size) else return
  if @parts[comma] is :punctuation(",")
      and @may_start_item(previous_start)
      and @parts[previous_start..comma] == item
      and (item.has(:value) or item is [:punctuation("("), ..]) {
    @parts.truncate(comma)
    @item_start = previous_start
  }
}

fn Shape.may_start_item(self, at: Size) -> Bool {
  @parts.get(at - 1)
    is some(:punctuation("(" | "[" | ",") | :name("by" | "returning" | "select" | "values"))
}

fn Shape.text(self) -> Text {
  var text = ""
  for at, part in @parts {
    if at > 0 and needs_space(@parts[at - 1], part) { text.add(" ") }
    match part {
      :value => text.add("?")
      :name(written) | :operator(written) | :punctuation(written) => text.add(written)
    }
  }

  text
}

fn needs_space(left: Part, right: Part) -> Bool {
  match (left, right) {
    (:punctuation("(" | "[" | "." | "::"), _) => false
    (:name(word), :punctuation("(")) => keywords.has(word)
    (_, :punctuation(mark)) => mark == "("
    else => true
  }
}
