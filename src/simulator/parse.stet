// Reads a scenario from its text. README.md describes the format.
import time
import ../core/settings { Span }
import ../core/stamp { Millis }
import ./hardware_clock { Drift, Percent }
import ./network { NodeId }
import ./scenario { Action, Interval, Scenario, Step }

pub data BadLine { line_number: Int, message: Text }
pub data NoMembers {}  // It names no nodes, or only spares.

data Problem { message: Text }

fn duration(word: Str) -> Millis {
  // The limit is that of a Duration.
  length = time.parse_duration(word) else fail Problem {
    message: "expected a duration such as 250ms or 1.5s, of up to about 36,000 years, not '{word}'",
  }

  if length.micros() % 1000 != 0 {
    fail Problem { message: "'{word}' isn't a whole number of milliseconds" }
  }

  length.ms()
}

fn span(word: Str) -> Span {
  Span.of(duration(word)) else fail Problem { message: "'{word}' can't be negative" }
}

fn drift(word: Str) -> Drift {
  if word.strip_suffix("%") is some(number) and Percent.read(number) is some(percent) {
    if Drift.of(percent.units) is some(rate) { return rate }
  }

  fail Problem {
    message: "expected a drift from -100% to +10000%, in up to 4 places, not '{word}'",
  }
}

type Parser { scenario: Scenario = Scenario {}, ids: Map<Text, NodeId> = Map() }

fn Parser.node(self, name: Str) -> NodeId {
  @ids.get(name) else fail Problem { message: "no earlier 'nodes' line names '{name}'" }
}

// The far end of a link from `near`.
fn Parser.peer(self, near: Str, name: Str) -> NodeId {
  if name == near { fail Problem { message: "'{name}' has no link to itself" } }
  @node(name)
}

fn Parser.action(self, words: [Str]) -> Action {
  match words {
    ["local", a] => :local(@node(a))
    ["send", a, b] => :send(@node(a), @peer(a, b))
    ["request", a, b] => :request(@node(a), @peer(a, b))
    ["clock", a, offset] => :fault(@node(a), :set_clock(duration(offset)))
    ["drift", a, rate] => :fault(@node(a), :set_drift(drift(rate)))
    ["crash", a] => :fault(@node(a), :crash)
    ["restart", a] => :fault(@node(a), :restart)
    ["break-disk", a] => :fault(@node(a), :break_disk)
    ["mend-disk", a] => :fault(@node(a), :mend_disk)
    ["cut", a] => :fault(@node(a), :cut(none))
    ["cut", a, b] => :fault(@node(a), :cut(@peer(a, b)))
    ["heal", a] => :fault(@node(a), :heal(none))
    ["heal", a, b] => :fault(@node(a), :heal(@peer(a, b)))
    ["delay", a, b, delay] => :fault(@node(a), :set_delay(@peer(a, b), span(delay)))
    ["shut-down", a] => :shut_down(@node(a))
    ["retire", a] => :retire(@node(a))
    ["join", a] => :join(@node(a))
    ["wait"] => :wait
    else => fail Problem { message: "expected a step such as 'send a b', not '{words.join(" ")}'" }
  }
}

fn is_control(char: Char) -> Bool { char is '\u{0}'..='\u{1f}' | '\u{7f}'..='\u{9f}' }

fn Parser.add_node(edit self, name: Str, is_spare: Bool) {
  if name.chars.any(is_control) {
    fail Problem { message: "the name '{name}' has a control character" }
  }

  if @ids.has(name) {
    fail Problem { message: "there's already a node named '{name}'" }
  }

  if is_spare { @scenario.spares.add(@scenario.names.size) }
  @ids[name] = @scenario.names.size
  @scenario.names.push(name)
}

fn Parser.set(edit self, name: Str, value: Str) {
  match name {
    "max-offset" => @scenario.settings.max_offset = span(value)
    "ceiling-lead" => @scenario.settings.ceiling_lead = span(value)
    "startup-wait" => @scenario.settings.startup_wait = span(value)
    "delay" => @scenario.delay = span(value)
    "probe-every" => @scenario.probe_every = Interval.of(duration(value))
      else fail Problem { message: "probe-every has to be at least 1ms" }
    else => fail Problem { message: "there's no setting named '{name}'" }
  }
}

// Whether it looks like a gap between words, but isn't one.
fn is_odd_space(char: Char) -> Bool {
  char is '\u{a0}' | '\u{1680}' | '\u{2000}'..='\u{200a}' | '\u{2028}' | '\u{2029}' | '\u{202f}'
    | '\u{205f}' | '\u{3000}'
}

// Returns a line without its comment, or fails if its words could be misread.
fn before_comment(line: [u8]) -> Str {
  (content, comment) = line.cut('#')
  text = content.utf8() else fail Problem { message: "the line isn't UTF-8" }
  if text.chars.first_where(is_odd_space) is some(space) {
    code = Int(space).hex(4).upper_ascii()
    fail Problem { message: "U+{code} is a space that doesn't separate words: use a plain one" }
  }

  if comment is not none and content.last() is some(byte) and not byte.is_space() {
    fail Problem { message: "'#' can't be part of a word, and a comment needs a space before it" }
  }

  text
}

fn Parser.add_line(edit self, line: [u8]) {
  words = before_comment(line).words().list()
  match words {
    [] => {}
    ["nodes", ..] => for name in words[1..] { @add_node(name, is_spare: false) }
    ["spares", ..] => for name in words[1..] { @add_node(name, is_spare: true) }
    ["set", name, value] => @set(name, value)
    ["set", ..] => fail Problem { message: "expected 'set NAME DURATION'" }
    [when, ..] => @scenario.steps.push(Step { time: span(when), action: @action(words[1..]) })
  }
}

// Fails with BadLine or NoMembers.
pub fn parse(input: [u8]) -> Scenario {
  var parser = Parser {}, line_number = 0
  without_byte_order_mark = input.strip_prefix("\u{feff}") else input
  with_line_feeds = without_byte_order_mark.replace("\r\n", "\n").replace("\r", "\n")
  for line in with_line_feeds.split('\n') {
    line_number += 1
    parser.add_line(line) catch problem { fail BadLine { line_number, message: problem.message } }
  }

  if parser.ids.size == parser.scenario.spares.size { fail NoMembers {} }
  parser.scenario.steps.sort_by_int(step => step.time)
  take parser.scenario
}
