import ./samples { Row, night, night_of }

// The value that follows each `marker`, up to the next quote.
fn values_after(document: Str, marker: Str) -> List<Text> {
  pieces = document.split_text(marker).map(piece => "{piece.cut('"').0}")
  copy pieces[1..]
}

test "every call is one unbroken path, and later ones are drawn over earlier" (rows: List<Row>) {
  calls = night_of(rows)
  document = svg(calls, none)
  expect values_after(document, "<path id=\"cord-")
    == List.filled_by(calls.calls.size, id => "{id}")
  for piece in document.split_text("<path id=\"cord-").list()[1..] {
    expect values_after(piece, " d=\"")[0].count("M") == 1
  }

  expect not document.contains("NaN") and not document.contains("inf")
}

test "a cord says whose it is" {
  document = svg(night("23:52,Tom & Co,<Ida>,61\n00:10,<Ida>,Bo,0\n"), none)
  expect document.contains("<title>Tom &amp; Co to &lt;Ida&gt; at 11:52 p.m., 1 minute 1 second<")
  expect document.contains("<title>&lt;Ida&gt; to Bo at 12:10 a.m., no answer<")
}

test "each call ends in its own flower or bud, and only a conversation has a leaf" {
  document = svg(night("23:50,A,B,60\n23:59,B,C,600\n00:20,C,D,0\n00:21,C,E,6\n"), none)
  calls = document.split_text("<g class='call'>").list()
  for id, bloom in ["furled", "gilded", "bud", "open"] {
    expect calls[id + 1].contains("<g class='{bloom}'")
    expect calls[id + 1].contains("class='leaf'") == (bloom != "bud")
  }
}

test "the wrapper has the town, the totals and the advice" {
  document = svg(night("23:52,A,B,61\n00:10,B,C,0\n"), "Little <Ringing>")
  expect document.contains("var. ‘Little &lt;Ringing&gt;’")
  for words in [
    "2",
    "CALLS",
    "3",
    "NAMES",
    "Germinates at 11:52 p.m.",
    "1 of 2 calls went unanswered.",
  ] {
    expect document.contains(">{words}</text>")
  }
}

// A viewer takes a figure that comes straight after right-to-left letters as part of their run, and
// shows it on their left. Only a Latin letter or a left-to-right mark between them prevents that.
fn has_figure_out_of_place(text: Str, right_to_left: Str) -> Bool {
  text.split_text(right_to_left).list()[1..].any(after => {
    next = after.char_list().first_where(c => c.is_digit() or c is 'a'..='z' | '\u{200e}')
    next is some(c) and c.is_digit()
  })
}

test "the time stays after a Hebrew name" {
  expect not has_figure_out_of_place(svg(night("23:52,שרה,Bob,60\n"), none), "שרה")
}

test "no figure anywhere on a packet swaps places with a name" (rows: List<Row>) {
  name = each("שרה", "محمد", "𞤀𞤣𞤤")
  drawn = night_of(rows).calls.map(call => {
    "23:52,{call.caller} {name},{call.callee} {name},{call.seconds else 0}\n"
  })

  spear = "23:53,{name},Miss {name},0\n".repeat(6)
  expect not has_figure_out_of_place(svg(night(drawn.join("") + spear), none), name)
}
