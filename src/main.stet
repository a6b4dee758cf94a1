// The command line. This is the only module that prints.
import cli
import io
import system
import ./compare
import ./english
import ./parser
import ./report
import ./shield { Shield }
import ./standard

// Reads blazons, the descriptions of coats of arms. Put each blazon in quotes.
type Command =
  | explain(blazon: Text)  // print a blazon in plain English and in its standard wording
  | standard(blazon: Text)  // print just the standard wording
  | compare(first: Text, second: Text)  // list the differences, and exit with 1 if there are any

Command is cli.Cli

type Refused { message: Text }

const exit_different: u8 = 1
const exit_refused: u8 = 2

fn main() -> u8 {
  command = cli.read<Command>("blazon") catch e { return cli.report(e) }
  run(command) catch refused {
    io.report(exit_refused, "blazon: {system.unquoted_line(refused.message)}")
  }
}

fn run(command: Command) -> u8 {
  match command {
    :explain(blazon) => explain(read(blazon))
    :standard(blazon) => Console.print(standard.wording(read(blazon)))
    :compare(first, second) => {
      return print_comparison(read(first, "first blazon, "), read(second, "second blazon, "))
    }
  }

  0
}

// `label` begins the message if the blazon is refused.
fn read(blazon: Str, label: Str = "") -> Shield {
  parser.parse(blazon) catch refusal {
    fail Refused { message: "{label}{refusal.message(blazon)}" }
  }
}

fn explain(shield: Shield) {
  Console.print("English:  {english.describe(shield)}")
  Console.print("Standard: {standard.wording(shield)}")
}

fn print_comparison(first: Shield, second: Shield) -> u8 {
  differences = compare.differences(first, second)
  Console.print(report.comparison(first, second, differences).join("\n"))
  if differences.is_empty() { 0 } else { exit_different }
}
