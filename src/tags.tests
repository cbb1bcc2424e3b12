import ./queries { Query }

fn source(query: Str) -> Text? { Query(query).source() }

expect source("lock works") is none

expect source("lock works /*application:Archive,controller:works,action:update*/") == "works#update"

expect source("/*action='destroy',controller='admin%2Ftags',job='Sweep'*/ lock works")
  == "admin%2Ftags#destroy"

test "the source comes from the last tag that gives one, and tags aren't combined" {
  query = "/*job:Import*/ lock /* controller:works, job:Search::ReindexJob */ works /*action:show*/"
  expect source(query) == "Search::ReindexJob"
  expect source("/*controller:works,action:show*/ lock works /*job:Import*/") == "Import"
  expect source("/*controller:works*/ lock works /*action:show*/") is none
}

test "a malformed or unknown pair is ignored, and doesn't replace an earlier one" {
  pair = each(
    "",
    "job",
    "job:",
    "job=''",
    "job='",
    "job='a",
    "job=a",
    "job:'a'",
    `job="a"`,
    "job='a'b",
    "job: a",
    "job :a",
    "job = 'a'",
    "job:two words",
    "job:é",
    "job:{"a".repeat(101)}",
    "Job:a",
    "jobs:a",
    "my_job:a",
    "/*job:a*/",
  )
  expect source("lock works /*controller:works,{pair}*/") is none
  expect source("lock works /*job:Import,{pair}*/") == "Import"
}

test "a name may have 100 characters, and only those that are listed" {
  expect source("/*job:{"a".repeat(100)}*/") == "a".repeat(100)

  allowed = "abcdefghijklmnopqrstuvwxyzABCDEFGHIJKLMNOPQRSTUVWXYZ0123456789_/:.%-"
  for byte in 1..128 {
    name = "a{Char(u8(byte))}b"
    expect source("/*job='{name}'*/") == if allowed.bytes.has(u8(byte)) { name } else { none }
  }
}

expect source("/*action:a,controller:b,action='c',controller:d*/") == "d#c"
expect source("/*\n\tcontroller:works ,\n\taction='show'\n*/") == "works#show"

test "only a closed comment is a tag" {
  text = each(
    "/*job:Import",
    "/*job:Import,*",
    "/* /*job:Import*/",
    "/**/",
    "-- job:Import",
    "-- /*job:Import*/",
    "'/*job:Import*/'",
    "'/*job:Import*/",
    `"/*job:Import*/"`,
    "$$/*job:Import*/$$",
    `E'\' /*job:Import*/'`,
  )
  expect source("select {text}") is none
}

test "a tag at the start survives when the query is cut off" {
  query = `/*job='Import'*/ update works set title = '` + each("a", `\'`).repeat(1024)
  expect source(query.first_bytes(1023)) == "Import"
}

test "a backslash before a quote loses no tag that can only be a comment" {
  condition = each(`a like 'x\_%' escape '\'`, `a = 'C:\' and b = 'x'`, `a = 'C:\\'`, `a = '\'''`)
  tag = each("/*job:Import*/", "/*job='Import'*/")
  expect source("where {condition} {tag}") == "Import"
}

test "a comment that might be part of a value isn't a tag" {
  value = each(
    `'it\'s /*job:secret*/'`,
    `'it\'s /*job:secret*/' -- to the end`,
    `'it\'s /*job:secret*/ and it\'s ` + "cut off ".repeat(130),
    `'a\'' || $$ ' /*job:secret*/ $$`,
  )
  expect source("select {value}") is none
  expect source("/*job:Import*/ select {value}") == "Import"
}

table Piece  | text: Str {
  tag        | "/*job:secret*/"
  quoted_tag | "/*job='secret'*/"
  backslash  | `\`
  quote      | "'"
  name_quote | `"`
  dollars    | "$$"
  dashes     | "--"
  open       | "/*"
  close      | "*/"
  line_break | "\n"
}

test "no value gives a source, however it's escaped and wherever it's cut off" (
  values: List<List<Piece>>,
) {
  (backslash, quote) = each((`\`, "''"), (`\\`, "''"), (`\\`, `\'`))
  strings = values.map(pieces => {
    value = pieces.map(piece => piece.text).join("")
    "'{value.replace(`\`, backslash).replace("'", quote)}'"
  })

  query = "select {strings.join(", ")}"
  expect source(query.first_bytes(1023)) is none
  expect source((" ".repeat(1023 - min(query.size / 2, 1023)) + query).first_bytes(1023)) is none
}

test "a tag is found among any other text that comes after it" (rest: Text) {
  expect source("/*job:Import*/{rest}") is not none
}
