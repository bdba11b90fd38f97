// Prints the output, or saves it to --out. A save destroys nothing but an earlier packet or advice.
import io
import ./sheet { Kind }

// Why a file is kept. It may have the headings of several kinds of input at once.
pub type Refusal = input_file(List<Kind>) | other_file

// Prints if there's no `out`.
pub fn save_or_print(out: Path?, output: Str) {
  claim never uses files except [files.read, try_saving, write]
  claim before write(target, _) {
    if target is some(path) {
      any check(checked) returned _ { checked.display() == path.display() }
    }
  }

  if out is some(path) { check(path) }
  write(out, output)
}

fn write(out: Path?, output: Str) { io.save_or_print(out, add => add(output)) }

// This is the whole rule. It goes by what the file holds, and not by which files were read, since a
// pipe doesn't show which file it came from.
fn check(path: Path) {
  // A new file, a pipe or a device has nothing to lose.
  if io.stat(path)?.kind != :file { return }

  match contents_of(io.read(path).utf8_lossy()) {
    :replaceable => {}
    :input(kinds) => fail Refusal.input_file(kinds)
    :other if streams.has(path.display()) => {}
    :other => {
      // If the file couldn't have been written anyway, that's the failure to report.
      try_saving(path)
      fail Refusal.other_file
    }
  }
}

// These look like files when the shell redirects them, but saving only adds to them.
const streams: List<Text> = [
  "/dev/stdout", "/dev/fd/1", "/proc/self/fd/1", "/dev/stderr", "/dev/fd/2", "/proc/self/fd/2",
]

type GivenUp {}

// Fails as saving would, in a place that can't be written. The save is given up as soon as it has
// begun, which leaves the file as it was.
fn try_saving(path: Path) {
  io.save_or_print(path, _ => fail GivenUp {}) catch GivenUp(_) {}
}

type Contents = replaceable | input(List<Kind>) | other

fn contents_of(text: Str) -> Contents {
  claim (result is :replaceable)
    == ((text.is_empty() or is_packet_or_advice(text))
      and not Kind.log.has_headings(text)
      and not Kind.export.has_headings(text)
      and not Kind.book.has_headings(text))

  kinds = Kind.all.filter(kind => kind.has_headings(text))
  if not kinds.is_empty() { return :input(kinds) }
  if text.is_empty() or is_packet_or_advice(text) { :replaceable } else { :other }
}

// How packet.stet and advice.stet begin what they make, where each # stands for a number. If they
// come to begin another way, add a pattern and keep these, for the files that people already have.
const openings: List<Text> = [
  """
    <svg xmlns="http://www.w3.org/2000/svg" width="#" height="#" viewBox="0 0 # #" font-family="'Times New Roman', 'Liberation Serif', Times, serif">
    <title>Hardy Midnight Callers</title>
    """,
  "Germinates at #:# a.m. Sown when ",
  "Germinates at #:# p.m. Sown when ",
  "Lies dormant. Nobody rang anybody.",
]

fn is_packet_or_advice(text: Str) -> Bool { openings.any(pattern => begins_as(text, pattern)) }

const in_number = ascii_set("0123456789.")

fn begins_as(text: [u8], pattern: [u8]) -> Bool {
  var at = 0
  for byte in pattern {
    if byte == '#' {
      end = text.skip(at, in_number)
      if end == at { return false }
      at = end
    } else {
      if text.get(at) != byte { return false }
      at += 1
    }
  }

  true
}
