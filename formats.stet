// Reads network files and event files. In both, a line is a list of words, and a word that begins
// with # starts a comment. On a `customers` line, that # has to stand alone.
pub module

import time
import ./network { Kind, Plan, PlannedCustomer, PlannedDevice }
import ./outages { Event }

pub type Mistake = keyword | substation | device | customers | comment(word: Text) | time | event

pub fn Mistake.expected(self) -> Text {
  match self {
    :keyword => "substation, breaker, switch, fuse or customers"
    :substation => "substation NAME"
    :device => "KIND NAME SECTION SECTION, and then open if it's normally open"
    :customers => "customers SECTION NAME..."
    :comment(word) => "a name, or a # on its own to begin a comment, but found {word}"
    :time => "a time such as 2027-01-06T08:30:00Z"
    :event =>
      "TIME, and then call, neighbors or repair CUSTOMER, or open, close, failed or sound DEVICE"
  }
}

pub data BadLine { line: Int, mistake: Mistake }

pub BadLine is Shown {
  fn text(self) -> Text { "line {@line}: expected {@mistake.expected()}" }
}

pub data EventLine { line: Int, at: Moment, event: Event }

// `comment` is the first word of the line's comment.
data Line { line: Int, words: List<Str>, comment: Str? }

pub fn parse_plan(text: Str) -> Plan fails BadLine {
  var plan = Plan {}
  for Line { line, words, comment } in numbered_lines(text) {
    // Flats and meters have names such as #12, and taking one for a comment would lose customers.
    if words[0] == "customers" and comment is some(word) and word != "#" {
      fail BadLine { line, mistake: :comment(word) }
    }

    add_to_plan(edit plan, words) catch mistake { fail BadLine { line, mistake } }
  }

  plan
}

pub fn parse_events(text: Str) -> List<EventLine> fails BadLine {
  numbered_lines(text).map((Line { line, words, .. }) => {
    at = time.parse(words[0]) else fail BadLine { line, mistake: :time }
    event = parse_event(words[1..]) else fail BadLine { line, mistake: :event }
    EventLine { line, at, event }
  })
}

fn add_to_plan(edit plan: Plan, words: [Str]) fails Mistake {
  match words {
    ["substation", name] => plan.substations.push(name)
    ["substation", ..] => fail :substation
    ["customers", section, _, ..] => {
      for name in words[2..] { plan.customers.push(PlannedCustomer { name, section }) }
    }
    ["customers", ..] => fail :customers
    else => plan.devices.push(parse_device(words))
  }
}

fn parse_device(words: [Str]) -> PlannedDevice fails Mistake {
  kind = Kind.from_name(words[0]) else fail :keyword
  match words {
    [_, name, from, to] => PlannedDevice { kind, name, ends: (from, to) }
    [_, name, from, to, "open"] => PlannedDevice {
      kind,
      name,
      ends: (from, to),
      is_normally_open: true,
    }
    else => fail :device
  }
}

fn parse_event(words: [Str]) -> Event? {
  match words {
    ["call", customer] => :call(customer)
    ["neighbors", customer] => :neighbors(customer)
    ["repair", customer] => :repair(customer)
    ["open", device] => :open(device)
    ["close", device] => :close(device)
    ["failed", device] => :failed(device)
    ["sound", device] => :sound(device)
    else => none
  }
}

// Returns the lines that have any words, each with its number. A line ends in LF, CR LF or CR.
fn numbered_lines(text: Str) -> List<Line> {
  var lines = List<Line>()
  for index, line in text.lines().flat_map(each => each.split('\r').list()) {
    var words = line.words().list()
    comment = words.split_off(words.find_where(word => word.starts_with("#")) else words.size)
    if not words.is_empty() {
      lines.push(Line { line: index + 1, words, comment: comment.first() })
    }
  }

  lines
}
