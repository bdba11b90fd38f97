import ./advice
import ./botany
import ./packet
import ./samples { Row, night_of }

test "every packet and all advice is known by its opening" (rows: List<Row>, town: Text?) {
  night = night_of(rows)
  expect is_packet_or_advice(packet.svg(night, town))
  expect is_packet_or_advice(advice.as_text(advice.advise(night, botany.sow(night.calls))))
}

test "what only begins in much the same way isn't" {
  text = each(
    "Germinates at 20 degrees. Sown when the frosts are over.",
    "Germinates at : p.m. Sown when Ann rang Bob.",
    "Germinates at 11:52",
    "Lies dormant. Water it in spring.",
    "<svg xmlns=\"http://www.w3.org/2000/svg\">\n<title>Hardy Midnight Callers</title></svg>",
  )

  expect not is_packet_or_advice(text)
}
