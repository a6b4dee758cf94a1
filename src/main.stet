// The command line. This is the only module that prints.
import cli
import io
import system
import ./english
import ./parser
import ./shield { Shield }
import ./standard

// Reads blazons, the descriptions of coats of arms. Put each blazon in quotes.
type Command =
  | explain(blazon: Text)   // print a blazon in plain English and in its standard wording
  | standard(blazon: Text)  // print just the standard wording

Command is cli.Cli

type Refused { message: Text }

const exit_refused: u8 = 2

fn main() -> u8 {
  command = cli.read<Command>("blazon") catch e { return cli.report(e) }
  run(command) catch refused {
    io.report(exit_refused, "blazon: {system.unquoted_line(refused.message)}")
  }
}

fn run(command: Command) -> u8 {
  match command {
    :explain(blazon) => explain(read(blazon))
    :standard(blazon) => Console.print(standard.wording(read(blazon)))
  }

  0
}

fn read(blazon: Str) -> Shield {
  parser.parse(blazon) catch refusal { fail Refused { message: refusal.message(blazon) } }
}

fn explain(shield: Shield) {
  Console.print("English:  {english.describe(shield)}")
  Console.print("Standard: {standard.wording(shield)}")
}
