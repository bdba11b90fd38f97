// These tests run the real main on a simulated machine, and give it a log. The helpers also serve
// the tests of --phone in phones.tests, of --hide-numbers in hiding.tests, and of --out in
// saving.tests.
import server/scenarios { CommandResult, read_file, run_command, write_file }

pub const log_headings = "time,caller,callee,seconds\n"
pub const small_log = "{log_headings}23:52,Ann,Bob,60\n00:01,Bob,Cy,0\n"

pub const export_headings = "time,direction,number,seconds\n"
pub const ann_calls_bob = "{export_headings}2026-12-31 23:50,out,Bob,15\n"
pub const both = "--phone Ann=ann.csv --phone Bob=bob.csv"

pub fn on_the_eve(rows: [Str]) -> Text { rows.map(row => "2026-12-31 {row}\n").join("") }

// The machine always has `small_log` in night.csv.
pub fn with_tool(scene: fn()) {
  scenarios.run(main, autostart: false, files: [("night.csv", small_log)], scene)
}

// The machine also has these files, each of which is a name and its text.
pub fn with_files(files: [(Str, Str)], scene: fn()) {
  with_tool(() => {
    for (name, text) in files { write_file(name, text) }
    scene()
  })
}

// Reading or inventing a log.

test "a log is read from a file or from standard input" with scenarios {
  with_tool(() => {
    expect run_command("night.csv --print advice").stdout.contains("Germinates at 11:52 p.m.")
    expect run_command("night.csv --print log") == CommandResult { stdout: small_log }
    expect run_command("-", input: small_log) == run_command("night.csv")
  })
}

test "an invented night can be printed, and fed back in" with scenarios {
  with_tool(() => {
    invented = run_command("--seed 7 --calls 40 --print log").stdout
    expect invented.lines().size == 41
    expect run_command("- --print advice", input: invented)
      == run_command("--seed 7 --calls 40 --print advice")
    expect run_command("night.csv --seed 7").exit_code == 2
  })
}

test "a missing log exits with 2, and a mistake in one exits with 1 and gives its line"
    with scenarios {
  with_tool(() => {
    expect run_command("x")
      == CommandResult { exit_code: 2, stderr: "callers: \"x\": no such file or folder\n" }
    expect run_command("-", input: "time,from,to\n23:50,,Bob\n") == CommandResult {
      exit_code: 1,
      stderr: "callers: line 2: the caller column needs a name that can be printed\n",
    }

    write_file("latin1.csv", concat(["time,from,to\n23:50,Ann,Bob\n23:51,Zo", [0xeb], ",Bob\n"]))
    expect run_command("latin1.csv")
      == CommandResult { exit_code: 1, stderr: "callers: line 3: the text isn't UTF-8\n" }
  })
}

test "ditto marks don't swallow calls" with scenarios {
  (rows, line) = each(
    ("23:50,Ann,Bob,60,party\n23:51,Bob,Cy,60,\"\n23:52,Cy,Di,0,\"\n", 3),
    (
      "23:49,Zed,\"Big \"\"Al\"\", Jr\",5,\n23:50,Ann,Bob,60,\n23:51,\",Cy,60,\n23:52,Bob,Di,0,\n23:53,\",Ed,30,\n",
      4,
    ),
  )

  options = each("--print advice", "--print log", "-o packet.svg")
  with_tool(() => {
    expect run_command("- {options}", input: "time,caller,callee,seconds,note\n{rows}")
      == CommandResult { exit_code: 1, stderr: "callers: line {line}: a quote isn't closed\n" }
    expect read_file("packet.svg") is none
  })
}

// Warnings about columns that are ignored.

const all_answered = "callers: no seconds or answered column, so every call counts as answered\n"

test "a column that's ignored is named, whatever is printed" with scenarios {
  rows = "23:50,Ann,Bob,60,\"hats, mostly\"\n00:01,Bob,Cy,0,\n"
  text = "time,caller,callee,Duration (s),note\n{rows}"
  stderr = "callers: ignored columns: Duration (s), note\n{all_answered}"
  with_tool(() => {
    expect run_command("- --print log", input: text) == CommandResult { stdout: text, stderr }
    expect run_command("- -o packet.svg", input: text) == CommandResult { stderr }
    expect run_command("- --print advice", input: text) == CommandResult {
      stdout: """
        Germinates at 11:50 p.m. Sown when Ann rang Bob.
        Spreads by Bob. Bob made the only call that passed a greeting on.
        Grows to 2 calls. The longest chain runs from Ann to Cy.
        Flowers from midnight. 1 call opened.
        Do not plant near Cy. Cy answered 1 call from which nothing grew.

        """,
      stderr,
    }
  })
}

// A column that a log may have besides the three that it needs. `named` is what a warning calls it,
// where # stands for its position, and is none if the column is read.
table Extra | written: Str                  | cell: Str | named: Str? {
  seconds   | "Duration"                    | "9"       | none
  answered  | " connected"                  | "yes"     | none
  date      | "date"                        | ""        | none
  note      | "note"                        | "0"       | "note"
  spaced    | " \u{a0}Call  Type\t"         | "0"       | "Call  Type"
  quoted    | "\"who, \"\"why\"\"\""        | "0"       | "who, \"why\""
  empty     | ""                            | "0"       | "column #"
  blank     | " \u{3000}"                   | "0"       | "column #"
  colored   | "\u{1b}[31mred"               | "0"       | "\u{fffd}[31mred"
  controls  | "\"a\tb\rc\u{9b}d\u{202e}e\"" | "0"       | "a\u{fffd}b\u{fffd}c\u{fffd}d\u{fffd}e"
}

test "every column is either read or named, from left to right" (extras: List<(Extra, u8)>)
    with scenarios {
  var columns: List<(Text, Text, Str?)> = [
    ("time", "23:50", none),
    ("from", "A", none),
    ("to", "B", none),
  ]
  var added = List<Extra>()
  for (extra, place) in extras {
    if extra.named is none and added.has(extra) { continue }
    added.push(extra)
    columns.insert(Int(place) % (columns.size + 1), (extra.written, extra.cell, extra.named))
  }

  var names = List<Text>(), stderr = ""
  for at, (_, _, named) in columns {
    if named is some(name) { names.push(name.replace("#", "{at + 1}")) }
  }

  if not names.is_empty() {
    stderr.add("callers: ignored columns: {names.join(", ")}\n")
    if not added.has(:seconds) and not added.has(:answered) { stderr.add(all_answered) }
  }

  text =
    "{columns.map(column => column.0).join(",")}\n{columns.map(column => column.1).join(",")}\n"
  with_tool(() => {
    expect run_command("- --print log", input: text) == CommandResult { stdout: text, stderr }

    // A log that's refused gets only its error.
    expect run_command("-", input: "{text}\"\n")
      == CommandResult { exit_code: 1, stderr: "callers: line 3: a quote isn't closed\n" }
  })
}

test "however many columns are ignored, none is left out of the warning" with scenarios {
  names = List.filled_by(500, at => "note {at}")
  with_tool(() => {
    expect run_command("- --print advice", input: "time,from,to,seconds,{names.join(",")}\n").stderr
      == "callers: ignored columns: {names.join(", ")}\n"
  })
}
