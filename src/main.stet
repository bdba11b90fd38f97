// The command: it reads a log of calls, and prints its growing advice.
import cli
import io
import system
import ./advice
import ./botany
import ./log { Log }

// Turns a log of calls into a seed packet.
data Options { log: cli.FileOrDash }

Options is cli.Cli { log as "LOG" }

type Failure = bad_log(Text) | read_failed(Text) | write_failed(Text)

fn read_log(file: cli.FileOrDash) -> Log {
  bytes = io.reader_or_stdin(file.path()).read_all() catch e { fail Failure.read_failed("{e}") }
  text = bytes.utf8() else fail Failure.bad_log("the log isn't UTF-8")
  log.read(text) catch e { fail Failure.bad_log("line {e.line}: {e.problem}") }
}

fn run(options: Options) {
  night = read_log(options.log)
  output = advice.as_text(advice.advise(night, botany.sow(night.calls)))
  io.with_stdout(add => add(output)) catch e { fail Failure.write_failed("{e}") }
}

fn report_error(exit_code: u8, message: Str) -> u8 {
  io.report(exit_code, "callers: {system.unquoted_line(message)}")
}

fn main() -> u8 {
  options = cli.read<Options>("callers") catch e { return cli.report(e) }
  run(options) catch failure {
    return match failure {
      :bad_log(message) => report_error(1, message)
      :read_failed(message) => report_error(2, message)
      :write_failed(message) => report_error(3, message)
    }
  }

  0
}
