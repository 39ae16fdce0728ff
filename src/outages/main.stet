// outages NETWORK EVENTS
//
// Replays an event file through the library, and prints the incidents and the customers' minutes.
import cli
import io
import outages { CustomersPerCaller, Policy, Tracker, Window }
import system
import time { Timestamp }
import outages/formats { EventLine }
import outages/network { Network }
import ./render { render }

// Groups outage calls into incidents, and counts each customer's minutes without power.
data Options {
  network: cli.File,
  events: cli.File,
  as_of: Timestamp?,                  // count up to this time, and not up to the latest event
  window: Window = Policy {}.window,  // how far apart the calls about one failure can be
  // ask for a caller for every N customers
  customers_per_caller: CustomersPerCaller = Policy {}.customers_per_caller,
}

Options is cli.Cli {
  network as "NETWORK", events as "EVENTS", as_of as "--as-of TIME"
}

// A file could be read, but has a mistake in it.
data BadInput { message: Text }

fn load_network(file: cli.File) -> Network {
  text = io.read_text(file.path())
  plan = formats.parse_plan(text) catch e { fail BadInput { message: "{file}: {e}" } }
  Network(plan) catch e { fail BadInput { message: "{file}: {e}" } }
}

fn load_events(file: cli.File) -> List<EventLine> {
  text = io.read_text(file.path())
  formats.parse_events(text) catch e { fail BadInput { message: "{file}: {e}" } }
}

fn replay(options: Options) -> Text {
  policy = Policy { window: options.window, customers_per_caller: options.customers_per_caller }
  var tracker = Tracker(load_network(options.network), policy)
  events = load_events(options.events)
  for each in events {
    _ = tracker.report(each.at, each.event) catch e {
      fail BadInput { message: "{options.events}: line {each.line}: {e}" }
    }
  }

  latest = events.map(each => each.at).max()
  as_of =
    options.as_of.map(given => given.moment()) else latest else return "There are no events.\n"
  render(tracker.summary(as_of), events)
}

fn main() -> u8 {
  options = cli.read<Options>("outages") catch e { return cli.report(e) }
  output = replay(options) catch e {
    return match e {
      BadInput(bad) => io.report(1, "outages: {system.unquoted_line(bad.message)}")
      io.Error(unreadable) => io.report(2, "outages: {unreadable}")
    }
  }

  io.with_stdout(add => add(output)) catch e {
    return io.report(3, "outages: the output is incomplete: {e}")
  }

  0
}
