// The command, with --phone. The tests of --hide-numbers are in hiding.tests.
import file_details
import server/scenarios { CommandResult, read_file, run_command, write_file }
import ./main {
  ann_calls_bob, both, export_headings, log_headings, on_the_eve, with_files, with_tool,
}

// From exports to a log.

test "phones make a log, and the same packet and advice as that log" with scenarios {
  bob = "{export_headings}2026-12-31 23:51,out,\"CY, Jr.\",1:00\n2026-12-31 23:49,missed,ANN,5\n"
  ann = "{export_headings}2026-12-31 23:51,in,\"Cy,  Jr.\",7\n"
  with_files([("ann.csv", ann), ("bob.csv", bob)], () => {
    printed = run_command("{both} --print log").stdout
    expect printed == """
      {log_headings}2026-12-31 23:49:00,Ann,Bob,0
      2026-12-31 23:51:00,"Cy, Jr.",Ann,7
      2026-12-31 23:51:00,Bob,"Cy, Jr.",60

      """

    options = each("", "--town Wallop", "--print advice")
    expect run_command("{both} {options}").stdout
      == run_command("- {options}", input: printed).stdout
  })
}

test "a family's New Year's Eve, from three phones and an address book" with scenarios {
  ann = """
    {export_headings}2026-12-25 10:00:00,out,07700 900456,12:00
    2026-12-31 23:52:10,out,07700 900123,3:20
    2027-01-01 00:05:00,out,07700-900456,0:25
    2027-01-01 00:20:03,in,+44 7700 900123,1:03:20

    """
  bob = """
    Time,Direction,Number,Duration
    2027-01-01 00:20:00,Outgoing,07700 900111,1:03:21
    2026-12-31 23:58:00,Outgoing,(07700) 900456,3:00
    2026-12-31 23:52:14,Incoming,\u{202a}07700 900111\u{202c},3:19

    """
  cy = """
    {export_headings}2027-01-01 00:05:02,missed,07700900111,18
    2027-01-01 00:09:00,out,020 7946 0958,45

    """
  book = "number,name\n07700 900111,ANN\n07700 900123,Bob\n+44 7700 900123,Bob\n07700 900456,\"Cy, Jr.\"\n"
  options = "{both} --phone '07700 900456=cy.csv' --names book.csv --night 2026-12-31"
  stderr = "callers: rows 9, calls 5, seen twice 3, other nights 1\n"
  with_files([("ann.csv", ann), ("bob.csv", bob), ("cy.csv", cy), ("book.csv", book)], () => {
    printed = """
      {log_headings}2026-12-31 23:52:14,Ann,Bob,199
      2026-12-31 23:58:00,Bob,"Cy, Jr.",180
      2027-01-01 00:05:02,Ann,"Cy, Jr.",0
      2027-01-01 00:09:00,"Cy, Jr.",020 7946 0958,45
      2027-01-01 00:20:03,Bob,Ann,3800

      """
    expect run_command("{options} --print log") == CommandResult { stdout: printed, stderr }
    expect run_command("{options} -o packet.svg") == CommandResult { stderr }
    expect read_file("packet.svg") == run_command("-", input: printed).stdout
    expect run_command("{options} --print advice") == CommandResult {
      stdout: """
        Germinates at 11:52 p.m. Sown when Ann rang Bob on 31 December 2026.
        Spreads by Bob. Bob made 2 of the 3 calls that passed a greeting on.
        Grows to 3 calls. The longest chain runs from Ann to 020 7946 0958.
        Flowers from midnight. 3 calls opened, with 1 on the line at the stroke.
        Foliage may need cutting back. Bob kept Ann for 1 hour 3 minutes 20 seconds.
        Some buds will not open. 1 of 5 calls went unanswered.
        Do not plant near 020 7946 0958. 020 7946 0958 answered 1 call from which nothing grew.

        """,
      stderr,
    }
  })
}

test "the address book names the numbers, and ignored columns name their files" with scenarios {
  ann = "time,direction,number,seconds,answered\n2026-12-31 23:50,out,0-2,15,no\n"
  book = "Name;Notes;Number\nAnn;;01\nBob;;02\n"
  with_files([("ann.csv", ann), ("book.csv", book)], () => {
    outcome = run_command("--phone 01=ann.csv --names book.csv --print log")
    expect outcome.stdout == "{log_headings}2026-12-31 23:50:00,Ann,Bob,15\n"
    expect outcome.stderr == """
      callers: book.csv: ignored columns: Notes
      callers: ann.csv: ignored columns: answered
      callers: rows 1, calls 1, seen twice 0, other nights 0

      """
  })
}

// Calls that are on two phones, their order, and their night.

test "a call that's on both phones is kept as it came in" with scenarios {
  ann = on_the_eve([
    "22:00:00,out,Bob,10", "22:10:00,out,Bob,20", "22:20:00,out,Bob,0", "22:20:40,out,Bob,30",
    "22:30:00,out,Bob,41", "22:30:20,out,Bob,42", "22:40:00,out,Bob,0",
  ])
  bob = on_the_eve([
    "22:01:00,in,ann,11", "22:11:01,in,Ann,21", "22:20:42,in,Ann,31", "22:30:10,in,Ann,43",
    "22:40:00,out,Ann,0",
  ])
  calls = on_the_eve([
    "22:01:00,Ann,Bob,11", "22:10:00,Ann,Bob,20", "22:11:01,Ann,Bob,21", "22:20:00,Ann,Bob,0",
    "22:20:42,Ann,Bob,31", "22:30:10,Ann,Bob,43", "22:30:20,Ann,Bob,42", "22:40:00,Ann,Bob,0",
    "22:40:00,Bob,Ann,0",
  ])

  with_files([("ann.csv", export_headings + ann), ("bob.csv", export_headings + bob)], () => {
    expect run_command("{both} --print log") == CommandResult {
      stdout: log_headings + calls,
      stderr: "callers: rows 12, calls 9, seen twice 3, other nights 0\n",
    }
  })
}

test "the 60 seconds of a pair go by real time, with zones and fractions" with scenarios {
  ann = "2026-12-31T23:50:00Z,out,Bob,40\n2026-12-31T23:55Z,out,Bob,0\n"
  bob = "2026-12-31T18:50:59.5-05:00,in,Ann,38\n2026-12-31T18:56:00.001-05:00,missed,Ann,\n"
  calls = on_the_eve([
    "18:50:59.5-05:00,Ann,Bob,38", "23:55:00Z,Ann,Bob,0", "18:56:00.001-05:00,Ann,Bob,0",
  ])
  with_files([("ann.csv", export_headings + ann), ("bob.csv", export_headings + bob)], () => {
    expect run_command("{both} --print log") == CommandResult {
      stdout: log_headings + calls,
      stderr: "callers: rows 4, calls 3, seen twice 1, other nights 0\n",
    }
  })
}

test "calls at the same time go by their phones, and then by each phone's order" with scenarios {
  ann = on_the_eve(["23:50,out,Bob,15", "23:50,out,Eve,30"])
  bob = """
    date;time;direction;number;seconds;Service
    2026-12-31;23:51;out;Di;0;mobile
    2026-12-31;23:50;out;Cy;20;mobile
    2026-12-31;23:50;in;Ann;15;mobile

    """
  calls = on_the_eve([
    "23:50:00,Ann,Bob,15", "23:50:00,Bob,Cy,20", "23:50:00,Ann,Eve,30", "23:51:00,Bob,Di,0",
  ])
  with_files([("ann.csv", export_headings + ann), ("bob.csv", bob)], () => {
    expect run_command("--phone Bob=bob.csv --phone Ann=ann.csv --print log") == CommandResult {
      stdout: log_headings + calls,
      stderr: """
        callers: bob.csv: ignored columns: Service
        callers: rows 5, calls 4, seen twice 1, other nights 0

        """,
    }
  })
}

test "a pair belongs to the night of its incoming row" with scenarios {
  ann = """
    {export_headings}2026-12-31 11:59:58,out,Bob,60
    2026-12-31 11:59:59,in,\u{202a}020-7946-0958\u{202c},5
    2026-12-31 23:00,rejected,,7
    2027-01-01 11:59:58,out,Bob,9
    2027-01-01 11:59:59,OUT,020 7946 0958,

    """
  bob = "{export_headings}2026-12-31 12:00:00,in,Ann,59\n2027-01-01 12:00:00,in,Ann,8\n"
  with_files([("ann.csv", ann), ("bob.csv", bob)], () => {
    expect run_command("{both} --night 2026-12-31 --print log") == CommandResult {
      stdout: """
        {log_headings}2026-12-31 12:00:00,Ann,Bob,59
        2026-12-31 23:00:00,Withheld,Ann,0
        2027-01-01 11:59:59,Ann,020-7946-0958,0

        """,
      stderr: "callers: rows 7, calls 3, seen twice 2, other nights 2\n",
    }

    expect run_command("{both} --night 2026-06-01 --print advice") == CommandResult {
      stdout: "Lies dormant. Nobody rang anybody.\n",
      stderr: "callers: rows 7, calls 0, seen twice 2, other nights 5\n",
    }
  })
}

// Options, and mistakes in the files.

test "the first = ends whose phone it is" with scenarios {
  with_files([("a=b.csv", ann_calls_bob)], () => {
    expect run_command("--phone Ann=a=b.csv --print log").stdout
      == "{log_headings}2026-12-31 23:50:00,Ann,Bob,15\n"
  })
}

test "options that don't make sense with phones are refused in one line" with scenarios {
  options = each(
    "--phone Ann",
    "--phone =ann.csv",
    "--phone Ann=",
    "--phone \u{200b}=ann.csv",
    "--phone Ann=missing.csv",
    "--phone Ann=ann.csv --phone ANN=bob.csv",
    "--phone 0-1=ann.csv --phone 01=bob.csv",
    "{both} night.csv",
    "{both} --seed 1",
    "{both} --calls 5",
    "{both} --names missing.csv",
    "--names night.csv",
    "{both} --night 2026-02-30",
    "--night 2026-12-31",
    "night.csv --night 2026-12-31",
  )

  with_files([("ann.csv", ann_calls_bob), ("bob.csv", export_headings)], () => {
    outcome = run_command(options)
    expect outcome.exit_code == 2 and outcome.stdout == "" and outcome.stderr.lines().size == 1
  })
}

test "a mistake in an export names its file, and is all that's said" with scenarios {
  (row, problem) = each(
    (concat(["2026-12-31 23:55Z,in,Cy,5"]), "a zone has to be on every phone's rows or on none"),
    (concat(["23:55,in,Cy,5"]), "every row needs a date"),
    (concat(["2026-12-31 23:55,in,Zo", [0xeb], ",5"]), "the text isn't UTF-8"),
  )

  ann = "time,direction,number,seconds,note\n2026-12-31 23:50,out,Bob,15,\n"
  with_files([("ann.csv", ann)], () => {
    write_file("bob.csv", concat([export_headings, row]))
    expect run_command(both)
      == CommandResult { exit_code: 1, stderr: "callers: bob.csv: line 2: {problem}\n" }
  })
}

test "a row with no zone is refused if another phone's rows have one" with scenarios {
  ann = "{export_headings}2026-12-31T23:50:00Z,out,Bob,40\n"
  bob = "{export_headings}\n2026-12-31 23:50:02,in,Ann,38\n"
  with_files([("ann.csv", ann), ("bob.csv", bob)], () => {
    expect run_command(both) == CommandResult {
      exit_code: 1,
      stderr: "callers: bob.csv: line 3: a zone has to be on every phone's rows or on none\n",
    }
  })
}

test "the rows of other nights are still checked" with scenarios {
  bob = "{export_headings}2026-12-31 23:50,in,Ann,15\n2026-06-01 09:00,sideways,Cy,20\n"
  with_files([("ann.csv", ann_calls_bob), ("bob.csv", bob)], () => {
    expect run_command("{both} --night 2026-12-31") == CommandResult {
      exit_code: 1,
      stderr: "callers: bob.csv: line 3: the direction column needs out, outgoing, in, incoming, missed or rejected\n",
    }
  })
}

test "a number with a second name is a mistake on that line" with scenarios {
  ann = "{export_headings}2026-12-31 23:50,out,07700 900123,15\n"
  book = "number,name\n07700 900123,Bob\n07700900123,BOB\n07700-900123,Cy\n"
  with_files([("ann.csv", ann), ("book.csv", book)], () => {
    expect run_command("--phone Ann=ann.csv --names book.csv") == CommandResult {
      exit_code: 1,
      stderr: "callers: book.csv: line 4: 07700-900123 already has a different name\n",
    }
  })
}

// Two phones for one person, and one file for two phones.

test "the address book may show that two phones are one person's" with scenarios {
  book = "number,name\n01,Ann\n02,ann\n"
  with_files([("ann.csv", ann_calls_bob), ("bob.csv", export_headings), ("book.csv", book)], () => {
    expect run_command("--phone {each("Ann", "01")}=ann.csv --phone 02=bob.csv --names book.csv")
      == CommandResult { exit_code: 2, stderr: "callers: there's more than one --phone for Ann\n" }
  })
}

test "one export isn't read as two people's phones, but a copy of it is" with scenarios {
  export = export_headings + on_the_eve(["23:50,missed,Di,0"])
  with_files([("ann.csv", export), ("bob.csv", export), ("cy.csv", export)], () => {
    options = "--phone Ann=ann.csv --phone Cy=cy.csv --print log"
    expect run_command("{options} --phone Bob={each("ann.csv", "./ann.csv")}")
      == CommandResult { exit_code: 2, stderr: "callers: Ann and Bob have the same file\n" }
    expect run_command("{options} --phone Bob=bob.csv").stdout
      == log_headings + on_the_eve(["23:50:00,Di,Ann,0", "23:50:00,Di,Cy,0", "23:50:00,Di,Bob,0"])
  })
}

table Route     | prefix: Str {
  direct        | ""
  dotted        | "./"
  symbolic_link | "soft-"
  hard_link     | "hard-"
}

type Export = a | b | c | d

test "phones are refused exactly if a file comes twice, by whatever route" (
  drawn: List<(Export, Route)>,
) with scenarios {
  var options = "--phone P0=a --print log", files: List<Export> = [:a], refusal: Text? = none
  for (file, route) in drawn {
    options.add(" --phone P{files.size}={route.prefix}{file.name}")
    if refusal is none and files.find(file) is some(first) {
      refusal = "callers: P{first} and P{files.size} have the same file\n"
    }

    files.push(file)
  }

  with_tool(() => {
    paths: List<Path> = ["a", "b", "c", "d"]
    for path in paths {
      name = path.display()
      write_file(name, ann_calls_bob)
      file_details.make_symlink(path, "./soft-{name}")
      file_details.make_hard_link(path, "./hard-{name}")
    }

    outcome = run_command(options)
    if refusal is some(stderr) {
      expect outcome == CommandResult { exit_code: 2, stderr }
    } else {
      expect outcome.exit_code == 0 and outcome.stdout.lines().size == 1 + files.size
    }
  })
}

test "a repeated file is reported after two phones for one person, and before any export"
    with scenarios {
  (options, exit_code, message) = each(
    ("--phone Di=missing.csv", 2, "\"missing.csv\": no such file or folder"),
    ("--names night.csv", 1, "night.csv: line 1: expected the headings number and name"),
    ("--phone ANN=night.csv", 2, "there's more than one --phone for Ann"),
    ("--hide-numbers", 2, "Bob and 07700900456 have the same file"),
    ("--names book.csv", 2, "Bob and Cy have the same file"),
  )

  book = "number,name\n07700 900456,Cy\n"
  ann = "not an export\n"
  with_files([("ann.csv", ann), ("bob.csv", export_headings), ("book.csv", book)], () => {
    outcome = run_command("{both} --phone 07700900456=bob.csv {options}")
    expect outcome.exit_code == exit_code and outcome.stderr == "callers: {message}\n"
  })
}

test "one file given twice for one person is reported as two phones" with scenarios {
  book = "number,name\n07700900111,ANN\n"
  with_files([("ann.csv", "not an export\n"), ("book.csv", book)], () => {
    expect run_command("--phone Ann=ann.csv --phone '07700 900111=ann.csv' --names book.csv")
      == CommandResult { exit_code: 2, stderr: "callers: there's more than one --phone for Ann\n" }
  })
}
