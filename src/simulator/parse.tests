import unicode
import ../core/settings { Settings }

test "reads nodes and settings, and sorts steps by time and then by line" {
  text = """
    # Comments and blank lines are skipped.

    nodes a b
    set max-offset 1s
    set ceiling-lead 0s
    set startup-wait 1m
    set delay 20ms  # on each link
    set probe-every 250ms
    nodes c
    1.5s send c a
    1500ms local b
    0s wait
    """
  expect parse(text) == Scenario {
    names: ["a", "b", "c"],
    settings: Settings { max_offset: 1000, ceiling_lead: 0, startup_wait: 60_000 },
    delay: 20,
    probe_every: 250,
    steps: [
      Step { time: 0, action: :wait },
      Step { time: 1500, action: :send(2, 0) },
      Step { time: 1500, action: :local(1) },
    ],
  }
}

fn action_of(step: Str) -> Action { parse("\u{feff}nodes a b\r\n0s {step}\r\n").steps[0].action }

test action_of {
  "request b a"      => :request(1, 0)
  "clock b +1h"      => :fault(1, :set_clock(3_600_000))
  "clock b -1.5s"    => :fault(1, :set_clock(-1500))
  "drift a +0.0001%" => :fault(0, :set_drift(1))
  "drift a -100%"    => :fault(0, :set_drift(-1_000_000))
  "shut-down b"      => :shut_down(1)
  "retire b"         => :retire(1)
  "join b"           => :join(1)
  "crash a"          => :fault(0, :crash)
  "restart a"        => :fault(0, :restart)
  "break-disk a"     => :fault(0, :break_disk)
  "mend-disk a"      => :fault(0, :mend_disk)
  "cut a"            => :fault(0, :cut(none))
  "cut a b"          => :fault(0, :cut(1))
  "heal b"           => :fault(1, :heal(none))
  "heal b a"         => :fault(1, :heal(0))
  "delay a b 2s"     => :fault(0, :set_delay(1, 2000))
}

fn complaint(line: [u8]) -> Text {
  _ = parse(concat(["nodes a b\n", line])) catch BadLine(bad) {
    return "{bad.line_number}: {bad.message}"
  }

  "accepted"
}

const expected_duration = "expected a duration such as 250ms or 1.5s, of up to about 36,000 years"

test complaint {
  "nodes b"            => "2: there's already a node named 'b'"
  "spares c a"         => "2: there's already a node named 'a'"
  "spares c\u{1}"      => "2: the name 'c\u{1}' has a control character"
  "1s send a c"        => "2: no earlier 'nodes' line names 'c'"
  "1s send a a"        => "2: 'a' has no link to itself"
  "1s send a"          => "2: expected a step such as 'send a b', not 'send a'"
  "send a b"           => "2: {expected_duration}, not 'send'"
  "99999y wait"        => "2: {expected_duration}, not '99999y'"
  "-1s wait"           => "2: '-1s' can't be negative"
  "1.5ms wait"         => "2: '1.5ms' isn't a whole number of milliseconds"
  "1s drift a -101%"   => "2: expected a drift from -100% to +10000%, in up to 4 places, not '-101%'"
  "set probe-every 0s" => "2: probe-every has to be at least 1ms"
  "set speed 1s"       => "2: there's no setting named 'speed'"
  "set delay"          => "2: expected 'set NAME DURATION'"
  [u8(255)]            => "2: the line isn't UTF-8"
}

table Unit | per_year: Int {
  y        | 1
  d        | 365
  s        | 365 * 86_400
  ms       | 365 * 86_400_000
}

test "wherever a duration goes, it's accepted up to the limit that its refusal gives" (extra: u32) {
  settings = ["max-offset", "ceiling-lead", "startup-wait", "probe-every", "delay"]
  steps: List<Text> = ["_ wait", "0s clock a +_", "0s clock a -_", "0s delay a b _"]
  (line, unit) = (each(steps + settings.map(name => "set {name} _")), each(Unit.all))
  longest = "{36_000 * unit.per_year}{unit.name}"
  too_long = "{37_000 * unit.per_year + extra}{unit.name}"
  expect complaint(line.replace("_", longest)) == "accepted"
  expect complaint(line.replace("_", too_long)).contains("up to about 36,000 years")
}

expect parse("# nothing\n") fails NoMembers {}
expect parse("nodes\nspares a b\n") fails NoMembers {}

expect parse("spares x\nnodes a\nspares y z")
  == Scenario { names: ["x", "a", "y", "z"], spares: Set.of([0, 2, 3]) }

table LineEnd | text: Str {
  feed        | "\n"
  both        | "\r\n"
  lone        | "\r"
}

table Line  | text: Str {
  empty     | ""
  comment   | "# 1s wait"
  step      | "1s wait"
  commented | "1s wait # 2s wait"
}

test "every line is read and counted, however it ends" (
  lines: List<(LineEnd, Line)>,
  last: LineEnd,
) {
  var text = "nodes a", line_count = 1
  for (end, line) in lines + [(last, Line.empty)] {
    // After a carriage return, a line feed is only the rest of the same line end.
    if not (text.ends_with("\r") and end == :feed) { line_count += 1 }
    text.add("{end.text}{line.text}")
  }

  expect parse(text).names == ["a"]
  expect parse(text).steps.size == lines.count(((_, line)) => line is :step | :commented)
  expect parse("{text}mistake") fails BadLine(bad) and bad.line_number == line_count
}

const misplaced_comment = "2: '#' can't be part of a word, and a comment needs a space before it"

test "a name may have any character but a control, a space or #, anywhere in it" {
  // These are all the controls, the spaces and their neighbors, and some that look like others.
  others = [0x430, 0x167f, 0x1680, 0x1681, 0x180e, 0x2fff, 0x3000, 0x3001, 0xfeff, 0x1f600]
  code = each(List.filled_by(0x180, n => Int(n)) + List.filled_by(0x70, n => 0x1fff + n) + others)
  char = Char.of(u32(code)) else panic("none is a surrogate")
  name = each("{char}xy", "x{char}y", "xy{char}")
  if char is ' ' | '\t' | '\u{c}' {
    expect parse("nodes a {name}").names == ["a"] + name.words().map(word => "{word}")
  } else if char is '\n' | '\r' {
    return  // These end the line's words, as the test above shows.
  } else if name.starts_with("#") {
    expect parse("nodes a {name}").names == ["a"]
  } else if char == '#' {
    expect complaint("nodes c {name}") == misplaced_comment
  } else if code < 0x20 or 0x7f <= code < 0xa0 {
    expect complaint("nodes c {name}") == "2: the name '{name}' has a control character"
    expect complaint("1s local {name}").starts_with("2: ")
  } else if char.is_space() {
    expect complaint("nodes c {name}").starts_with("2: U+{code.hex(4).upper_ascii()} is a space ")
  } else {
    expect parse("nodes a {name}\n1s local {name}").names == ["a", name]
  }
}

table Piece  | text: Str {
  letter     | "x"
  space      | " "
  tab        | "\t"
  form_feed  | "\u{c}"
  hash       | "#"
  no_break   | "\u{a0}"
  wide_space | "\u{3000}"
}

test "the names that are read are the words that a person sees, or the line is refused" (
  pieces: List<Piece>,
) {
  // The numbers keep the names apart.
  var line = "nodes a "
  for index, piece in pieces {
    line.add(if piece == :letter { "x{index}" } else { piece.text })
  }

  words = unicode.words(line).list()
  seen = words[1..(words.find_where(word => word.starts_with("#")) else words.size)]
  names = parse(line).names catch BadLine(bad) {
    // Only an odd space or a # can be to blame, and not if it's in a comment.
    before_comment = line.replace("\t", " ").replace("\u{c}", " ").cut_text(" #").0
    expect bad.line_number == 1 and not before_comment.chars.all(c => c is ' ' | '0'..='z')
    return
  }

  expect names == seen.map(word => "{word}")
}

test "an odd space or a # is a mistake on any kind of line, and the first space is named" {
  line = each("", "spares c", "set delay 1s", "1s", "1s local a", "1s drift a 1%")
  expect complaint("{line}\u{202f}\u{a0}").starts_with("2: U+202F ")
  expect complaint("{line}\u{a0}# This looks like a comment.").starts_with("2: U+00A0 ")
  if not line.is_empty() { expect complaint("{line}# c") == misplaced_comment }
}

test "any bytes may be in a comment" (comment: List<u8>) {
  start = each("#", " #", "1s wait\t#", "1s wait\u{c}#")
  expect complaint(concat([start, comment.filter(byte => byte is not '\n' | '\r')])) == "accepted"
}
