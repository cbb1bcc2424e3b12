import ./cut_offs { default_query_size, extent_of }

fn shape_of(query: Str) -> Text { of(query, extent_of(query, default_query_size)) }

// For generated queries, where shortening could hide a fault.
fn full_shape_of(query: Str) -> Text { without_values(query, extent_of(query, default_query_size)) }

expect shape_of("UPDATE works SET hits=hits+1, title = 'It''s' WHERE id = 42;")
  == "update works set hits = hits + ?, title = ? where id = ?"

expect shape_of("") == ""

test "every kind of value is removed" {
  value = each(
    "7",
    "-7",
    "+7",
    "1.5",
    ".5",
    "5.",
    "-.5e-3",
    "0x1F",
    "0b10",
    "1_000.5",
    "$12",
    "TRUE",
    "null",
    "''",
    "'a -- b'",
    `E'it\'s'`,
    "x'ff'",
    "B'01'",
    "N'a'",
    `U&'\0061'`,
    "$$a'b$$",
    "$x$a$$b$x$",
    "'one'\n'two'",
  )
  expect shape_of("select a from t where b={value} and c") == "select a from t where b = ? and c"
}

test "names, operators and tests for null are kept" {
  expect shape_of(`SELECT "Works"."A 1", t2.x, été FROM t2`)
    == `select "Works"."A 1", t2.x, été from t2`
  expect shape_of("select a->>'k', b::int[], c<=-1, d-1, e!=2")
    == "select a ->> ?, b::int[], c <= ?, d - ?, e != ?"
  expect shape_of("select count( * ) where a is null or b is not true")
    == "select count(*) where a is null or b is not true"
}

test "comments are removed, since frameworks put ids in them" {
  expect shape_of("select/* user 7 /* nested */ ann */a -- bob\n/*+ cat */from t")
    == "select a from t"
}

test "a list has the same shape at any length" {
  more = each(0, 1, 50)
  expect shape_of("where id in (1{", -2".repeat(more)})") == "where id in (?)"
  expect shape_of("array[$1::int{",$2::int".repeat(more)}]") == "array[?::int]"
  expect shape_of("values (1, now(), 'a'){", (2, now(), null)".repeat(more)} returning id")
    == "values (?, now(), ?) returning id"
}

test "a list of values with a type or a function around them has one shape at any length" {
  more = each(0, 1, 50)
  expect shape_of("in ($1::VARCHAR(255){", $2::VARCHAR(255)".repeat(more)})")
    == "in (?::varchar(?))"
  expect shape_of("in (lower('a'){", lower('b')".repeat(more)})") == "in (lower(?))"
}

// What may be written around a value, or around the result of another of these.
table Wrapper | before: Str | after: Str {
  cast        | ""          | "::int"
  long_cast   | ""          | "::timestamp(3) with time zone"
  quoted_cast | ""          | `::public."Rating"[]`
  spelled_out | "cast("     | " as text)"
  call        | "lower("    | ")"
  row         | "(now(), "  | ")"
  array       | "array["    | "]"
  sum         | ""          | " + 1"
  product     | "2 * "      | ""
  zone        | ""          | " at time zone 'UTC'"
}

test "whatever its items are, a list has the same shape at any length" (wrappers: List<Wrapper>) {
  var item: Text = each("'a'", "date '2027-01-15'")
  for wrapper in wrappers { item = "{wrapper.before}{item}{wrapper.after}" }

  (start, end) = each(("where a in (", ") and b"), ("array[", "]"), ("values ", " returning id"))
  expect full_shape_of("{start}{item}{", {item}".repeat(each(1, 4))}{end}")
    == full_shape_of("{start}{item}{end}")
}

test "a list never reaches across two statements" {
  expect shape_of("select (1;), (1;) set") == "select (?;), (?;) set"
}

test "items that differ, or hold no value, are all kept" {
  query = each("select a + ?, ? from t", "values (?, now(), now())", "in (lower(?), upper(?))")
  expect shape_of(query.replace("?", "1")) == query
}

test "a query that was cut off gives nothing away" {
  expect shape_of(each("in (1, 'ann@exam", "in (1, $$ann", "in (1, 2,", "in (1 /* ann")) == "in (?"
}

test "whatever a string holds, the shape is the same" (value: Text) {
  quoted = value.replace("'", "''")
  query = "update t set a = '{quoted}' where b"

  // One this long may have been cut off inside its value, as in the tests of backslashes below.
  is_ambiguous = query.size >= 1020 and query.contains(`\'`)
  expect shape_of(query)
    == if is_ambiguous { "update t set a = ?" } else { "update t set a = ? where b" }
}

test "a value is removed even if its session lets a backslash escape a quote" {
  value = each(`'it\'s secret'`, `'the dogs\' secret'`, `'a\'s secret -- \''`, `'\\\' secret'`)
  expect shape_of("update t set a = {value} where b") == "update t set a = ?"
}

test "a value with an escaped quote is removed even if it's cut off" {
  expect shape_of(`set a = 'it\'s ` + "secret ".repeat(200).first_bytes(1008)) == "set a = ?"
  expect shape_of("set a = '{`\''`.repeat(340)}' where b") == "set a = ?"
}

test "whatever a value with escaped quotes holds, none of it is left" (start: Text, end: Text) {
  escaped = "{start} secret {end}".replace(`\`, `\\`).replace("'", `\'`)
  expect shape_of("select '{escaped}' from t") is "select ?" | "select ? from t"
}

test "a backslash loses nothing where the string can only end there" {
  expect shape_of(`where a like 'x\_%' escape '\' order by b`)
    == "where a like ? escape ? order by b"
}

test "a backslash loses nothing if the only later quotes are in a tag" {
  query = `where a like 'x\_%' escape '\' order by b /*action='update',controller='works'*/`
  expect shape_of(query) == "where a like ? escape ? order by b"
}

test "a value that ends in what looks like a tag is removed" {
  expect shape_of(`select 'it\'s secret /*job=' as a /* it's */`) == "select ?"
  expect shape_of(`select 'it\'s secret /*job=''a''*/ ` + "secret ".repeat(200)) == "select ?"
}

// What a string may hold that could be mistaken for something else.
table Filling | text: Str {
  backslash   | `\`
  quote       | "''"
  name_quote  | `"`
  dollars     | "$$"
  dashes      | "--"
  open        | "/*"
  close       | "*/"
  line_break  | "\n"
  word        | "a"
}

test "a tag never changes the shape of a query that isn't cut off" (
  first: List<Filling>,
  second: List<Filling>,
) {
  tag = each("/*controller:works,action:update*/", "/*action='update',controller='works'*/")
  [a, b] = [first, second].map(value => value.first_items(200).map(one => one.text).join(""))
    else panic("there are two")
  words: List<Text> = ["update t set a =", "'{a}'", ", b =", "'{b}'", "where c"]
  for count in [3, 5] {
    for at in 0..=count {
      tagged = (words[..at] + [tag] + words[at..count]).join(" ")
      expect full_shape_of(tagged) == full_shape_of(words[..count].join(" "))
    }
  }
}

test "a setting's value is removed even if it's written like a name" {
  value = each("ann", `"ann@example.org"`, "ann, bob", "'ann'", "-7")
  expect shape_of("SET LOCAL app.email TO {value}") == "set local app.email to ?"
  expect shape_of("begin; set app.email = {value}; update t set a = b")
    == "begin; set app.email = ?; update t set a = b"
}

test "a setting's value is removed if the statement has no TO, or stores the setting" {
  expect shape_of(`SET LOCAL ROLE "ann@example.org"`) == "set local role ?"
  expect shape_of(`ALTER ROLE site SET app.email TO "ann@example.org"`)
    == "alter role site set app.email to ?"
}

test "statements that only look like a setting keep their names" {
  query = each(
    "set transaction isolation level serializable",
    "set constraints works_fk deferred",
    "alter role site rename to archive",
    "alter table works set schema attic",
    "update users set role = admin_role where zone = home",
  )
  expect shape_of(query) == query
}

table Piece | text: Str {
  open      | "("
  close     | ")"
  open_box  | "["
  close_box | "]"
  comma     | ","
  dot       | "."
  colon     | ":"
  minus     | "-"
  ampersand | "&"
  space     | " "
  prefix    | "u"
  number    | "7"
  string    | " '7' "
}

test "no value is left, even in a query that makes no sense" (pieces: List<Piece>) {
  // A digit that follows a letter is part of a name.
  query = pieces.map(piece => piece.text).join("").replace("u7", "u 7")
  expect not full_shape_of(query).contains("7")
}

test "whatever a setting is given, in any of its forms, is one value" (pieces: List<Piece>) {
  form = each(
    "set app.email to",
    "set session app.role =",
    "set role",
    "set local role",
    "set session authorization",
    "set local time zone",
    "alter user site in database archive set app.email =",
    "alter database archive set time zone",
    "alter system set app.email to",
  )

  // With spaces between the pieces, two minus signs don't start a comment.
  value = each("ann", `"ann"`, `U&"ann"`) + " " + pieces.map(piece => piece.text).join(" ")
  expect shape_of("{form} {value}; select a") == "{form} ?; select a"
}

test "any text has a shape" (query: Text) { _ = shape_of(query) }
