// The command line. This is the only module that prints.
import cli
import io
import system
import ./parser
import ./standard

// Reads blazons, the descriptions of coats of arms. Put each blazon in quotes.
type Command =
  | standard(blazon: Text)  // print a blazon in its standard wording

Command is cli.Cli

const exit_refused: u8 = 2

fn main() -> u8 {
  command = cli.read<Command>("blazon") catch e { return cli.report(e) }
  :standard(blazon) = command
  shield = parser.parse(blazon) catch refusal {
    return io.report(exit_refused, "blazon: {system.unquoted_line(refusal.message(blazon))}")
  }

  Console.print(standard.wording(shield))
  0
}
