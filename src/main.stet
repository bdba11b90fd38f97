// The command: it reads or invents a log of calls, and prints or saves what's asked for.
import cli
import io
import system
import time
import ./advice
import ./botany
import ./log
import ./packet
import ./people { Label }
import ./phones
import ./saving
import ./sheet
import ./town

claim never uses files except [files.read, saving.save_or_print]

const default_seed = 1
const default_calls = 72

// Turns a log of calls into a seed packet. With no LOG or --phone, it invents a New Year's Eve.
data Options {
  // a CSV of time, caller, callee and perhaps seconds, or - for standard input
  log: cli.FileOrDash?,
  // someone's name or number, and their phone's CSV of time, direction, number and seconds
  phones: List<(Label, cli.File)>,
  names: cli.File?,          // an address book for the phones, as a CSV of number and name
  night: time.Date?,         // keep only the phones' calls from noon on this date to the next noon
  hide_numbers: Bool,        // print numbers as No. 0958, and names that hold one as Ex-directory
  out: cli.File?,            // save to this file, and don't print
  print: Product = :packet,  // what to make
  town: Text?,               // the name of the variety, to go under the title
  seed: Int?,                // which town to invent (default 1)
  calls: Size?,              // how many calls to invent (default 72)
}
  where log is none or (seed is none and calls is none),
    "--seed and --calls invent a night, so they can't go with a LOG",
    phones.is_empty() or (log is none and seed is none and calls is none),
    "--phone can't go with a LOG, --seed or --calls",
    (names is none and night is none) or not phones.is_empty(),
    "--names and --night need a --phone",
    not hide_numbers or not phones.is_empty(), "--hide-numbers needs --phone"

Options is cli.Cli {
  log as "LOG",
  phones as "--phone WHO=FILE",
  out as "-o --out",
  print as "--print",
  town as "--town NAME"
}

pub type Product = packet | advice | log

fn Options.is_invented(self) -> Bool { @log is none and @phones.is_empty() }

type Failure =
  | bad_log(sheet.Mistake)
  | bad_phones(phones.Refusal)
  | read_failed(Text)
  | would_overwrite(saving.Refusal)
  | write_failed(Text)

// This doesn't use Stet's own logger, which would cut a long list of ignored columns short.
fn tell_user(line: Str) { io.print_error("callers: {line}") }

fn read_opened(file: cli.File, opened: io.File) -> phones.File {
  phones.File { name: file.text(), bytes: opened.reader().read_all() }
}

fn load_family(options: Options) -> phones.Family {
  var family = phones.Family()
  for (owner, file) in options.phones {
    // The id comes from the very file that's read, and not from a second look at its path.
    opened = io.open(file.path())
    stat = opened.stat()
    id = phones.FileId { device: stat.device, inode: stat.inode }
    family.add(owner, id, () => read_opened(file, opened))
  }

  family
}

fn load_book(options: Options) -> phones.File? {
  file = try options.names
  read_opened(file, io.open(file.path()))
}

// The packet and the advice are made by reading this log, so it gives the same ones as a LOG.
fn log_from_phones(options: Options) -> Text {
  (family, book) = (load_family(options), load_book(options)) catch io.Error(e) {
    fail Failure.read_failed("{e}")
  }

  merged = phones.merge(family, book, options.night, options.hide_numbers) catch e {
    fail Failure.bad_phones(e)
  }

  for warning in merged.warnings { tell_user(warning) }
  tell_user(merged.counts)
  take merged.log
}

fn log_text(options: Options) -> Text {
  if not options.phones.is_empty() { return log_from_phones(options) }
  file = options.log
    else return town.invent_log(options.seed else default_seed, options.calls else default_calls)
  bytes = io.reader_or_stdin(file.path()).read_all() catch io.Error(e) {
    fail Failure.read_failed("{e}")
  }

  sheet.decode(bytes) catch e { fail Failure.bad_log(e) }
}

fn town_name(options: Options) -> Text? {
  if options.town is not none or not options.is_invented() { return options.town }
  town.invent_town_name(options.seed else default_seed)
}

fn make(options: Options, text: Str) -> Text {
  night = log.read(text) catch e { fail Failure.bad_log(e) }
  for warning in night.warnings { tell_user(warning) }
  match options.print {
    :packet => packet.svg(night, town_name(options))
    :advice => advice.as_text(advice.advise(night, botany.sow(night.calls)))
    :log => text
  }
}

fn run(options: Options) {
  output = make(options, log_text(options))
  saving.save_or_print(options.out?.path(), output) catch e {
    match e {
      saving.Refusal(refusal) => fail Failure.would_overwrite(refusal)
      io.Error(reason) => fail Failure.write_failed("{reason}")
    }
  }
}

// What to call a file that --out has refused.
fn describe_kept_file(refusal: saving.Refusal, options: Options) -> Text {
  // Someone who saves an invented log over an export or a book has probably forgotten --phone, so
  // it's called that even if it would also do as a log.
  is_invented_log = options.is_invented() and options.print is :log
  match refusal {
    :input_file([:log, kind, ..]) if is_invented_log => "the {kind.noun}"
    :input_file(kinds) => "the {kinds[0].noun}"
    :other_file => "a file that isn't a packet or advice"
  }
}

fn report_error(exit_code: u8, message: Str) -> u8 {
  io.report(exit_code, "callers: {system.unquoted_line(message)}")
}

fn main() -> u8 {
  options = cli.read<Options>("callers") catch e { return cli.report(e) }
  run(options) catch failure {
    return match failure {
      :bad_log(mistake) => report_error(1, "line {mistake.line}: {mistake.problem}")
      :bad_phones(:bad_file(name, mistake)) =>
        report_error(1, "{name}: line {mistake.line}: {mistake.problem}")
      :bad_phones(:two_phones(name)) => report_error(2, "there's more than one --phone for {name}")
      :bad_phones(:same_file(first, second)) =>
        report_error(2, "{first} and {second} have the same file")
      :read_failed(message) => report_error(2, message)
      :would_overwrite(refusal) =>
        report_error(2, "--out would overwrite {describe_kept_file(refusal, options)}")
      :write_failed(message) => report_error(3, message)
    }
  }

  0
}
