test "a body is kept exactly as it was sent" {
  expect parse("TEXT +639170000001 Nanay  Nasa Parañaque  kami ")
    == :submit("+639170000001", Message {
      kind: :text,
      sender: "Nanay",
      body: " Nasa Parañaque  kami ",
    })
}

test "a phone has only one spelling" {
  phone = each("09170000001", "639170000001", "+0639170000001", "+63-917-000", "+63917", "+", "")
  expect parse("TEXT {phone} Nanay hello") fails :bad
}

test "a body has a size limit, and no control characters" {
  longest = "x".repeat(terms.max_body_size)
  expect parse("NOTICE +639170000001 NDRRMC {longest}") is :submit(_, _)

  body = each("", "{longest}x", "one\rDELIVER 1")
  expect parse("NOTICE +639170000001 NDRRMC {body}") fails :bad
}

// All that ends a line in Unicode's rules, or for Python's `splitlines`.
const line_breaks: [u32] = [0x0a, 0x0b, 0x0c, 0x0d, 0x1c, 0x1d, 0x1e, 0x85, 0x2028, 0x2029]

// Returns what an agent would be sent for a line, if that's accepted.
fn delivery_of(line: Str) -> Text? {
  command = parse(line) catch _ { return none }
  :submit(phone, message) = command else return none
  delivery_line(1, (phone, message.kind.priority, 1), message)
}

test "whatever character is in a message, it's delivered as one line or it's refused" {
  set_time_limit(120s)
  for code in u32(0)..0x110000 {
    char = Char.of(code) else continue
    is_break = line_breaks.has(code)
    expected = "DELIVER 1 1 text +639170000001 x {char}"
    expect delivery_of("TEXT +639170000001 x {char}")
      == if is_break or code < 0x20 { none } else { some(expected) }
    if not is_break { continue }

    for rest in ["{char}x hi", "x{char} hi", "x {char}hi", "x h{char}i", "x hi{char}"] {
      for verb in ["TEXT", "NOTICE"] { expect delivery_of("{verb} +639170000001 {rest}") is none }
      expect parse("ALERT - 60 {rest}") fails :bad
    }
  }
}

expect parse("") fails :unknown
expect parse("text +639170000001 Nanay hello") fails :unknown
expect parse(concat(["TEXT +639170000001 Nanay ", [0xff]])) fails :bad

fn roles_for(line: Str) -> List<Role> {
  command = parse(line)
  Role.all.filter(role => command.is_open_to(role))
}

test "each command is open to just the roles that need it" {
  expect roles_for("TEXT +639170000001 Nanay hi") == [:sender, :operator]
  expect roles_for("PING") == [:tower, :sender, :operator]
  for line in ["REACH +639170000001", "LOST +639170000001", "ACK 1", "FAIL 1", "MISS 1"] {
    expect roles_for(line) == [:tower]
  }

  for line in [
    "NOTICE +639170000001 NDRRMC hi",
    "ALERT - 60 NDRRMC hi",
    "CANCEL 1",
    "STATUS 1",
    "LINK a - 1",
    "TOWER a - 1",
    "CAPACITY a 1",
    "NODE a",
    "TOTALS",
    "PHONE +639170000001",
  ] {
    expect roles_for(line) == [:operator]
  }
}

// The checks on memory go by a line's first word, before it's parsed.
test "a line's first word says what it can add, however the line goes on" (ending: List<u8>) {
  start = each(
    "TEXT +639170000001 Nanay hi",
    "NOTICE +639170000001 NDRRMC hi",
    "ALERT - 60 NDRRMC hi",
    "LINK a - 1",
    "TOWER a - 1",
    "REACH +639170000001",
    "ACK 1",
    "",
  )
  line = concat([start, ending])
  command = parse(line) catch _ { return }
  expect submitted_kind(line) == match command {
    :submit(_, message) => some(message.kind)
    :alert(alert) => some(alert.notice.kind)
    else => none
  }

  if command == :reach([]) { return }  // It adds nothing, so either answer will do.
  expect may_grow_network(line) == (command is :place(_, _) | :reach(_))
}
