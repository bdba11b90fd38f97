import ./samples { Row, night, night_of }

// The value that follows each `marker`, up to the next quote.
fn values_after(document: Str, marker: Str) -> List<Text> {
  pieces = document.split_text(marker).map(piece => "{piece.cut('"').0}")
  copy pieces[1..]
}

test "every call is one unbroken path, and later ones are drawn over earlier" (rows: List<Row>) {
  calls = night_of(rows)
  document = svg(calls)
  expect values_after(document, "<path id=\"cord-")
    == List.filled_by(calls.calls.size, id => "{id}")
  for piece in document.split_text("<path id=\"cord-").list()[1..] {
    expect values_after(piece, " d=\"")[0].count("M") == 1
  }

  expect not document.contains("NaN") and not document.contains("inf")
}

test "a cord says whose it is" {
  document = svg(night("23:52,Tom & Co,<Ida>,61\n00:10,<Ida>,Bo,0\n"))
  expect document.contains("<title>Tom &amp; Co to &lt;Ida&gt; at 11:52 p.m., 1 minute 1 second<")
  expect document.contains("<title>&lt;Ida&gt; to Bo at 12:10 a.m., no answer<")
}
