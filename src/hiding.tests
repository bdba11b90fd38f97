import server/scenarios { CommandResult, run_command }
import ./main {
  ann_calls_bob, both, export_headings, log_headings, on_the_eve, with_files, with_tool,
}

fn counts_of_one_phone(rows: Int) -> Text {
  "callers: rows {rows}, calls {rows}, seen twice 0, other nights 0\n"
}

// Choosing the names.

expect hide_numbers(["020 7946 0958", "+1 (555) 010-01.23", "86000"])
  == ["No. 0958", "No. 0123", "No. 6000"]

test "a name or a short number is printed as it is" {
  name = each("999", "14-71", "+(1) 2.3-4", "Flat 12", "Bus 12345", "No. 12345", "Withheld", "-")
  expect hide_numbers([name]) == [name]
}

expect hide_numbers(["020 7946 0958", "11111", "0161 496 0958", "0958", "1-0958"])
  == ["No. 0958", "No. 1111", "No. 0958 (b)", "0958", "No. 0958 (c)"]

test "a number passes over real names, wherever they come" {
  expect hide_numbers(["No. 0958 (B)", "10958", "20958", "no. 0958"])
    == ["No. 0958 (B)", "No. 0958 (c)", "No. 0958 (d)", "no. 0958"]
}

test "a name's digits are counted in all, in any script, but only decimal ones" {
  expect hide_numbers(["1٢३４𝟓6", "1٢३４𝟓", "12345²", "Ex-directory 123456", "123456"])
    == ["Ex-directory", "1٢३４𝟓", "12345²", "Ex-directory (b)", "No. 3456"]
}

test "the letters don't run out" {
  shown = hide_numbers(List.filled_by(703, at => "{at}0958"))
  expect Set.of(shown).size == 703
  expect [25, 26, 27, 701, 702].map(at => shown[at])
    == ["z", "aa", "ab", "zz", "aaa"].map(suffix => "No. 0958 ({suffix})")
}

// What a name may be made of. The digits are ASCII, Arabic-Indic, Devanagari, wide and bold.
const some_digits = "09٠٩०९０９𝟎𝟗"
const other_chars = "/-\u{2011}\u{200b} #x²"

fn drawn_name(picks: [u8]) -> Text {
  chars = "{some_digits}{other_chars}".char_list()
  picks.map(pick => "{chars[Int(pick) % chars.size]}").join("")
}

fn digits_on_show(name: Str) -> Int { name.char_list().count(c => some_digits.contains("{c}")) }

test "nobody shows more than five digits, and no two people become one" (drawn: List<List<u8>>) {
  names = drawn.map(picks => drawn_name(picks)) + ["ex-directory (B)", "No. 0909"]
  shown = hide_numbers(names)
  for at, name in shown {
    expect digits_on_show(name) <= 5
    for other in 0..at {
      expect unicode.name_key(name) != unicode.name_key(shown[other])
        or unicode.name_key(names[at]) == unicode.name_key(names[other])
    }
  }
}

// The command, with --hide-numbers.

test "--hide-numbers needs --phone, and is in the help" with scenarios {
  with_tool(() => {
    outcome = run_command(
      "{each("", "-", "night.csv")} --hide-numbers",
      input: "time,caller,callee\n23:50,Ann,020 7946 0958\n",
    )
    expect outcome.exit_code == 2 and outcome.stdout == ""
    expect outcome.stderr.contains("--hide-numbers needs --phone")
    expect run_command("--help").stdout.contains("--hide-numbers")
  })
}

test "a stranger's number is hidden in the log, however it's spelled" with scenarios {
  ann = """
    {export_headings}2026-12-25 10:00:00,out,0113 496 0222,12:00
    2026-12-31 23:52:10,out,07700 900123,3:20
    2027-01-01 00:05:00,in,020-7946-0958,25

    """
  bob = on_the_eve(["23:52:14,in,Ann,3:19", "23:58:00,out,020 7946 0958,3:00"])
  book = "number,name\n07700 900123,Bob\n"
  with_files([("ann.csv", ann), ("bob.csv", export_headings + bob), ("book.csv", book)], () => {
    expect run_command("{both} --names book.csv --night 2026-12-31 --hide-numbers --print log")
      == CommandResult {
        stdout: """
          {log_headings}2026-12-31 23:52:14,Ann,Bob,199
          2026-12-31 23:58:00,Bob,No. 0958,180
          2027-01-01 00:05:00,No. 0958,Ann,25

          """,
        stderr: "callers: rows 5, calls 3, seen twice 1, other nights 1\n",
      }
  })
}

test "numbers are hidden in the advice and the packet, but not in --town" with scenarios {
  tom = on_the_eve([
    "23:40,in,020 7946 0958,30",
    "23:50,out,0161 496 0000,0",
    "23:51,out,0161 496 0000,0",
    "23:52,out,0161 496 0000,0",
    "23:53,out,0161 496 0000,0",
    "23:54,out,0161 496 0000,0",
    "23:59,out,01614960000,11:00",
  ])
  with_files([("tom.csv", export_headings + tom)], () => {
    expect run_command("--phone Tom=tom.csv --hide-numbers --print advice") == CommandResult {
      stdout: """
        Germinates at 11:40 p.m. Sown when No. 0958 rang Tom on 31 December 2026.
        Spreads by Tom. Tom made the only call that passed a greeting on.
        Grows to 2 calls. The longest chain runs from No. 0958 to No. 0000.
        Flowers from midnight. 1 call opened, with 1 on the line at the stroke.
        Foliage may need cutting back. Tom kept No. 0000 for 11 minutes.
        Some buds will not open. 5 of 7 calls went unanswered.
        Asparagus cannot be forced. Tom tried No. 0000 6 times, and got through once.
        Do not plant near No. 0000. No. 0000 answered 1 call from which nothing grew.

        """,
      stderr: counts_of_one_phone(7),
    }

    packet = run_command("--phone Tom=tom.csv --hide-numbers --town 555-0199").stdout
    expect packet.contains("<title>No. 0958 to Tom at 11:40 p.m.") and packet.contains("‘555-0199’")
    expect ["7946 0958", "496 0000", "4960000"].all(part => not packet.contains(part))
  })
}

test "only numbers of five digits or more are hidden" with scenarios {
  ann = on_the_eve([
    "23:00,in,999,5",
    "23:01,in,14-71,5",
    "23:02,in,86000,5",
    "23:03,in,+1 (555) 010-01.23,5",
    "23:04,in,\u{202a}+44 7700 900871\u{202c},5",
    "23:05,in,Flat 12,5",
    "23:06,in,Bus 12345,5",
    "23:07,in,,5",
  ])
  calls = on_the_eve([
    "23:00:00,999,Ann,5",
    "23:01:00,14-71,Ann,5",
    "23:02:00,No. 6000,Ann,5",
    "23:03:00,No. 0123,Ann,5",
    "23:04:00,No. 0871,Ann,5",
    "23:05:00,Flat 12,Ann,5",
    "23:06:00,Bus 12345,Ann,5",
    "23:07:00,Withheld,Ann,5",
  ])
  with_files([("ann.csv", export_headings + ann)], () => {
    expect run_command("--phone Ann=ann.csv --hide-numbers --print log")
      == CommandResult { stdout: log_headings + calls, stderr: counts_of_one_phone(8) }
  })
}

test "an owner's number is hidden, and so is a number that the book gives as a name"
    with scenarios {
  cy = on_the_eve(["23:50:00,out,Ann,40", "23:55:00,out,020 7946 0321,0"])
  calls = on_the_eve(["23:50:03,No. 0456,Ann,39", "23:55:00,No. 0456,No. 0789,0"])
  options = "--phone '07700 900456=cy.csv' --phone Ann=ann.csv --names book.csv"
  ann = export_headings + on_the_eve(["23:50:03,in,07700900456,39"])
  book = "number,name\n020 7946 0321,07700 900789\n"
  with_files([("ann.csv", ann), ("cy.csv", export_headings + cy), ("book.csv", book)], () => {
    expect run_command("{options} --hide-numbers --print log") == CommandResult {
      stdout: log_headings + calls,
      stderr: "callers: rows 3, calls 2, seen twice 1, other nights 0\n",
    }
  })
}

test "two strangers whose numbers end alike are still two people" with scenarios {
  // Nothing sprouts, since the one who's rung isn't the one who rings. The first row isn't printed,
  // so it takes no letter.
  ann = """
    {export_headings}2026-12-25 10:00,out,0113 496 0958,5
    2026-12-31 23:55,in,0161 496 0958,20
    2026-12-31 23:50,out,020 7946 0958,10

    """
  options = "--phone Ann=ann.csv --night 2026-12-31 --hide-numbers"
  with_files([("ann.csv", ann)], () => {
    printed = run_command("{options} --print log").stdout
    expect printed
      == log_headings + on_the_eve(["23:50:00,Ann,No. 0958,10", "23:55:00,No. 0958 (b),Ann,20"])
    expect run_command("{options} --print advice").stdout.contains("Does not spread.")

    product = each("packet", "advice")
    expect run_command("{options} --print {product}").stdout
      == run_command("- --print {product}", input: printed).stdout
  })
}

test "a name that holds six digits or more is ex-directory" with scenarios {
  ann = on_the_eve([
    "23:00,out,07700/900123,5",
    "23:01,out,\"0800 123456,,4321#\",5",
    "23:02,out,07700\u{2011}900124,5",
    "23:03,out,٠٧٧٠٠٩٠٠١٢٥,5",
    "23:04,out,020 7946 0958,5",
    "23:05,out,020 7946 0958 x12,5",
    "23:06,out,Bus 12345,5",
    "23:07,out,Flat 12 at 1066,5",
    "23:08,out,07700/900123,5",
    "23:09,out,'+447700900963,5",
  ])
  calls = on_the_eve([
    "23:00:00,Ann,Ex-directory,5",
    "23:01:00,Ann,Ex-directory (b),5",
    "23:02:00,Ann,Ex-directory (c),5",
    "23:03:00,Ann,Ex-directory (d),5",
    "23:04:00,Ann,No. 0958,5",
    "23:05:00,Ann,Ex-directory (e),5",
    "23:06:00,Ann,Bus 12345,5",
    "23:07:00,Ann,Ex-directory (f),5",
    "23:08:00,Ann,Ex-directory,5",
    "23:09:00,Ann,Ex-directory (g),5",
  ])
  with_files([("ann.csv", export_headings + ann)], () => {
    expect run_command("--phone Ann=ann.csv --hide-numbers --print log")
      == CommandResult { stdout: log_headings + calls, stderr: counts_of_one_phone(10) }
    expect run_command("--phone Ann=ann.csv --hide-numbers").stdout
      .contains(">Do not plant near Ex-directory.<")
  })
}

test "an owner or a name in the book can be ex-directory, and a real name is passed over"
    with scenarios {
  cy = on_the_eve(["23:50,in,EX-DIRECTORY,30", "23:55,out,020 7946 0321,20"])
  options = "--phone tel:+447700900965=cy.csv --names book.csv"
  book = "number,name\n020 7946 0321,Plumber 020 7946 0321\n"
  with_files([("cy.csv", export_headings + cy), ("book.csv", book)], () => {
    expect run_command("{options} --hide-numbers --print advice") == CommandResult {
      stdout: """
        Germinates at 11:50 p.m. Sown when EX-DIRECTORY rang Ex-directory (b) on 31 December 2026.
        Spreads by Ex-directory (b). Ex-directory (b) made the only call that passed a greeting on.
        Grows to 2 calls. The longest chain runs from EX-DIRECTORY to Ex-directory (c).
        Shy to flower. No call was answered between midnight and noon.
        Foliage is compact. EX-DIRECTORY kept Ex-directory (b) for 30 seconds.
        Do not plant near Ex-directory (c). Ex-directory (c) answered 1 call from which nothing grew.

        """,
      stderr: counts_of_one_phone(2),
    }
  })
}

test "mistakes and warnings still give numbers in full" with scenarios {
  options = each(
    "--phone 020-7946-0958=ann.csv --phone 02079460958=bob.csv",
    "--phone Ann=ann.csv --names book.csv",
    "--phone Bob=bob.csv --print log",
  )

  bob = "time,direction,number,seconds,020-7946-0958\n"
  book = "number,name\n02079460958,Bob\n020-7946-0958,Cy\n"
  with_files([("ann.csv", ann_calls_bob), ("bob.csv", bob), ("book.csv", book)], () => {
    outcome = run_command("{options} --hide-numbers")
    expect outcome == run_command(options) and outcome.stderr.contains("020-7946-0958")
  })
}
