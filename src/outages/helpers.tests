// Replays reports through the command, and checks parts of what it prints.
import server/scenarios { run_command, write_file }
import ./networks { example_town }

// Replays reports such as "08:00 call ann, 08:00:30 open F1", and returns what's printed as of
// noon, without the date. It has to be called inside `with_tool`.
pub fn by_noon(reports: Str, network: [u8] = example_town) -> Text {
  printed_at("12:00", reports, network)
}

// With one customer for each caller, a fuse in the town takes two beyond its busiest branch.
pub fn strictly(reports: Str) -> Text {
  printed_at("12:00", reports, options: "--customers-per-caller 1")
}

pub fn printed_at(
  as_of: Str,
  reports: Str,
  network: [u8] = example_town,
  options: Str = "",
) -> Text {
  lines = reports.split(',').map(report => {
    (clock, event) = report.trim().cut(' ')
    seconds = if clock.count(":") == 1 { ":00" } else { "" }
    "2027-01-06T{clock}{seconds}Z {event else panic("a report has an event")}\n"
  })

  write_file("network", network)
  write_file("reports", lines.join(""))
  run = run_command("network reports --as-of 2027-01-06T{as_of}:00Z {options}")
  expect run.exit_code == 0 and run.stderr == ""
  run.stdout.replace("2027-01-06T", "")
}

// Checks that the output has each of these as a whole line.
pub fn expect_lines(output: Str, lines: [Str]) {
  for line in lines { expect output.lines().map(each => each.trim()).has(line) }
}

// Checks all the lines under `Customers`. Those in a row that differ only in the name can be given
// as one, as in "ann, abe: 60 min (60 min in 1)".
pub fn expect_customers(output: Str, expected: [Str]) {
  lines = expected.flat_map(group => {
    (names, minutes) = group.cut_text(": ")
    names.split(',').map(name => "{name.trim()}: {minutes else panic("a line has minutes")}")
  })

  expect lines_under("Customers", output).join("\n") == lines.join("\n")
}

pub fn expect_positions(output: Str, expected: [Str]) {
  expect lines_under("Not in their normal position", output) == expected
}

fn lines_under(heading: Str, output: Str) -> List<Str> {
  block = output.cut_text("\n{heading}\n").1?.cut_text("\n\n").0 else ""
  block.lines().map(line => line.trim())
}
