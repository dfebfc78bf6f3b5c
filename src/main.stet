// The command: reads the arguments and the plan, and prints what was asked for.
import cli
import io
import system
import ./listings
import ./plan

// Finds the least time needed to empty an underground district, and how much fixed signs give away.
data Options {
  plan: cli.FileOrDash,  // the district's plan, or - for standard input
}

Options is cli.Cli { plan as "PLAN" }

fn answer(plan_bytes: [u8]) -> Text {
  text = plan_bytes.utf8() else fail NotUtf8 {}
  listings.passages(plan.parse(text))
}

type NotUtf8 {}

fn complain(exit_code: u8, message: Str) -> u8 {
  io.report(exit_code, "upstreet: {system.unquoted_line(message)}")
}

fn main() -> u8 {
  options = cli.read<Options>("upstreet") catch e { return cli.report(e) }
  plan_bytes = io.reader_or_stdin(options.plan.path()).read_all() catch e {
    return complain(2, "{e}")
  }

  output = answer(plan_bytes) catch e {
    return match e {
      NotUtf8(_) => complain(1, "the plan has to be saved as UTF-8")
      plan.Mistake(mistake) => complain(1, "line {mistake.line_number}: {mistake.message}")
    }
  }

  io.with_stdout(print => print(output)) catch e {
    return complain(3, "the output is incomplete: {e}")
  }

  0
}
