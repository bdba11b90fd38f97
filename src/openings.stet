// How this program's packets and advice begin, by which --out knows them from other files.

// Each # stands for a number.
const patterns: List<Text> = [
  """
    <svg xmlns="http://www.w3.org/2000/svg" width="#" height="#" viewBox="0 0 # #" font-family="'Times New Roman', 'Liberation Serif', Times, serif">
    <title>Hardy Midnight Callers</title>
    """,
  "Germinates at #:# a.m. Sown when ",
  "Germinates at #:# p.m. Sown when ",
  "Lies dormant. Nobody rang anybody.",
]

const in_number = ascii_set("0123456789.")

fn begins_as(text: [u8], pattern: [u8]) -> Bool {
  var at = 0
  for byte in pattern {
    if byte == '#' {
      end = text.skip(at, in_number)
      if end == at { return false }
      at = end
    } else {
      if text.get(at) != byte { return false }
      at += 1
    }
  }

  true
}

pub fn is_packet_or_advice(text: Str) -> Bool { patterns.any(pattern => begins_as(text, pattern)) }
