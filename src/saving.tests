import file_details
import server/scenarios { CommandResult, read_file, read_file_bytes, run_command, write_file }
import ./advice
import ./botany
import ./main {
  ann_calls_bob, both, export_headings, log_headings, on_the_eve, small_log, with_files, with_tool,
}
import ./packet
import ./samples { Row, night_of }

const not_ours = "callers: --out would overwrite a file that isn't a packet or advice\n"

// Recognizing a packet or advice.

test "every packet and all advice is known by its opening" (rows: List<Row>, town: Text?) {
  night = night_of(rows)
  expect is_packet_or_advice(packet.svg(night, town))
  expect is_packet_or_advice(advice.as_text(advice.advise(night, botany.sow(night.calls))))
}

test "text that only begins in much the same way isn't taken for a packet or advice" {
  text = each(
    "Germinates at 20 degrees. Sown when the frosts are over.",
    "Germinates at : p.m. Sown when Ann rang Bob.",
    "Germinates at 11:52",
    "Lies dormant. Water it in spring.",
    "<svg xmlns=\"http://www.w3.org/2000/svg\">\n<title>Hardy Midnight Callers</title></svg>",
  )

  expect not is_packet_or_advice(text)
}

// What --out writes.

test "the packet is printed or saved, but never over the log" with scenarios {
  with_tool(() => {
    expect run_command("night.csv").stdout.starts_with("<svg ")
    expect run_command("night.csv -o packet.svg") == CommandResult {}
    expect read_file("packet.svg") == run_command("night.csv").stdout
    expect run_command("night.csv -o ./night.csv")
      == CommandResult { exit_code: 2, stderr: "callers: --out would overwrite the log\n" }
    expect read_file("night.csv") == small_log
    expect run_command("night.csv -o nowhere/packet.svg").exit_code == 3
  })
}

test "an empty file, a packet or advice is replaced" with scenarios {
  with_tool(() => {
    old_packet = run_command("night.csv").stdout
    old_advice = run_command("night.csv --print advice").stdout
    dormant = "Lies dormant. Nobody rang anybody.\n"
    write_file("out", each("", "{old_packet}", "{old_advice}", dormant))
    options = "{each("night.csv", "--calls 2")} --print {each(main.Product.all).name}"
    expect run_command("{options} -o out") == CommandResult {}
    expect read_file("out") == run_command(options).stdout
  })
}

// Logs, exports and address books are kept, and the message says which it is.

test "nothing takes the place of a log, whatever was read" with scenarios {
  kept = each(
    concat([small_log]),
    concat(["\u{feff}\r\n\"To\";Note;WHEN; From\r\nBob;;23:52;Ann\r\n"]),
    concat(["time\tfrom\tto\n23:52\tZo", [0xeb], "\tBob\nnot a row\n"]),
    concat(["time,from,to,\"long\nnote\"\n23:52,Ann,Bob,\n"]),
    concat(["Lies dormant. Nobody rang anybody.,time,from,to\n,23:52,Ann,Bob\n"]),
  )

  (source, counts) = each(
    ("", ""),
    ("-", ""),
    ("night.csv", ""),
    (both, "callers: rows 1, calls 1, seen twice 0, other nights 0\n"),
  )

  product = each(main.Product.all)
  stderr = "{counts}callers: --out would overwrite the log\n"
  with_files([("ann.csv", ann_calls_bob), ("bob.csv", export_headings)], () => {
    write_file("kept.csv", kept)
    expect run_command("{source} --print {product.name} -o kept.csv", input: small_log)
      == CommandResult { exit_code: 2, stderr }
    expect read_file_bytes("kept.csv") == kept
  })
}

test "a log isn't replaced by a part of itself, and an invented one isn't made again"
    with scenarios {
  with_tool(() => {
    expect run_command("- --print log -o night.csv", input: "time,caller,callee\n").exit_code == 2
    expect read_file("night.csv") == small_log
    expect run_command("--print log -o invented.csv") == CommandResult {}
    expect run_command("--seed 7 --print log -o invented.csv").exit_code == 2
    expect read_file("invented.csv") == run_command("--print log").stdout
  })
}

test "nothing takes the place of an export or an address book" with scenarios {
  (kept, noun) = each(
    (ann_calls_bob, "export"),
    ("\u{feff}Number;Duration;When;Direction;Note\r\nnot a row\r\n", "export"),
    ("number,name\n01,Bob\n", "address book"),
  )

  options = each(
    "",
    "--print log",
    "--seed 7 --print log",
    "night.csv --print log",
    "{both} --print log",
    "{both} --print advice",
    both,
  )

  with_files([("ann.csv", ann_calls_bob), ("bob.csv", export_headings)], () => {
    write_file("kept.csv", kept)
    outcome = run_command("{options} -o kept.csv")
    expect outcome.exit_code == 2
    expect outcome.stderr.ends_with("callers: --out would overwrite the {noun}\n")
    expect read_file("kept.csv") == kept
  })
}

test "an export isn't replaced by the log that's made from it" with scenarios {
  with_files([("ann.csv", ann_calls_bob)], () => {
    outcome = run_command("--phone Ann=ann.csv --print log -o ann.csv")
    expect outcome.exit_code == 2 and outcome.stdout == "" and outcome.stderr.contains("overwrite")
    expect read_file("ann.csv") == ann_calls_bob
  })
}

test "an export is still there to be read after --phone was forgotten" with scenarios {
  ann = export_headings + on_the_eve(["23:50,out,020 7946 0958,15"])
  with_files([("ann.csv", ann)], () => {
    expect run_command("--print log -o ann.csv")
      == CommandResult { exit_code: 2, stderr: "callers: --out would overwrite the export\n" }
    expect run_command("--phone Ann=ann.csv --print log") == CommandResult {
      stdout: log_headings + on_the_eve(["23:50:00,Ann,020 7946 0958,15"]),
      stderr: "callers: rows 1, calls 1, seen twice 0, other nights 0\n",
    }
  })
}

test "a file that would do as a log too is called one, except by an invented log" with scenarios {
  (kept, other_noun) = each(
    ("time,from,to,direction,number,seconds\n", "export"),
    ("time,from,to,direction,number,seconds\n2026-12-31 23:50,Ann,Bob,out,Bob,15\n", "export"),
    ("number,name,when,from,to\n", "address book"),
  )

  (options, noun) =
    each(("--print log", other_noun), ("--print advice", "log"), ("night.csv --print log", "log"))
  with_files([("kept.csv", kept)], () => {
    expect run_command("{options} -o kept.csv")
      == CommandResult { exit_code: 2, stderr: "callers: --out would overwrite the {noun}\n" }
    expect read_file("kept.csv") == kept
  })
}

// Any other file is kept too.

test "no command replaces a file that it didn't make" (
  first: u8,
  rest: List<u8>,
  product: main.Product,
) with scenarios {
  kept = concat([[first], rest])
  source = each("--calls 2", "-", "night.csv", "--phone Ann=ann.csv")
  with_files([("ann.csv", ann_calls_bob)], () => {
    write_file("kept", kept)
    outcome = run_command("{source} --print {product.name} -o kept", input: small_log)
    expect read_file_bytes("kept") == kept
    expect outcome.exit_code == 2 and outcome.stdout == "" and outcome.stderr.ends_with(not_ours)
  })
}

test "a file is kept even if it can't be read as an export or an address book" with scenarios {
  kept = each(
    concat(["time,direction,number,seconds\r2026-12-31 23:50,out,020 7946 0958,15\r"]),
    concat([[0xff, 0xfe], ann_calls_bob.bytes.flat_map(byte => concat([[byte, 0]]))]),
    concat(["sep=,\n", ann_calls_bob]),
    concat(["\"time\", \"direction\", \"number\", \"seconds\"\n"]),
    concat(["time,direction,number\n2026-12-31 23:50,out,Bob\n"]),
    concat(["number,name,\"note\n01,Bob,\n"]),
    concat([
      "<svg xmlns=\"http://www.w3.org/2000/svg\" width=\"10\" height=\"10\">\n",
      "<title>Our crest</title><circle r=\"4\"/></svg>\n",
    ]),
  )

  with_tool(() => {
    write_file("kept", kept)
    expect run_command("{each("", "--print log")} -o kept")
      == CommandResult { exit_code: 2, stderr: not_ours }
    expect read_file_bytes("kept") == kept
  })
}

test "a file is kept if it differs anywhere in its opening" (place: u16) with scenarios {
  (options, last_words) = each(
    ("--calls 0", "</title>"),
    ("--calls 0 --print advice", "anybody."),
    ("night.csv --print advice", "Sown when "),
  )

  with_tool(() => {
    made = run_command(options).stdout
    at = Int(place) % (made.cut_text(last_words).0.size + last_words.size)
    kept = "{made[..at]}?{made[at + 1..]}"
    write_file("kept", kept)
    expect run_command("{options} -o kept") == CommandResult { exit_code: 2, stderr: not_ours }
    expect read_file("kept") == kept
  })
}

test "a file that can't be written is the output's fault, unless it has a log's headings"
    with scenarios {
  (kept, exit_code) = each(("Buy milk\n", 3), (small_log, 2))
  with_tool(() => {
    write_file("locked/kept", kept)
    if each(true, false) {
      file_details.chmod("locked/kept", 0o444)
    } else {
      file_details.chmod("locked", 0o555)
    }

    expect run_command("night.csv -o locked/kept").exit_code == exit_code
    expect read_file("locked/kept") == kept
  })
}
