// The command line. This is the only module that prints.
import cli
import io
import system
import ./compare { compare }
import ./english
import ./glossary
import ./implied
import ./reading { Reading, read_blazon }
import ./report
import ./standard

// Reads blazons, the descriptions of coats of arms. Put each blazon in quotes.
type Command =
  | explain(blazon: Text)  // print a blazon in plain English and in its standard wording
  | standard(blazon: Text)  // print just the standard wording
  | compare(first: Text, second: Text)  // list the differences, and exit with 1 if there are any
  | words  // list the vocabulary

Command is cli.Cli

type Refused { message: Text }

const exit_different: u8 = 1
const exit_refused: u8 = 2
const exit_lost_output: u8 = 101

fn main() -> u8 {
  command = cli.read<Command>("blazon") catch e { return cli.report(e) }
  code = run(command) catch refused {
    return io.report(exit_refused, "blazon: {system.unquoted_line(refused.message)}")
  }

  // The runtime only checks this if the code is 0.
  if Stdout.flush() is :failed(_) {
    return io.report(exit_lost_output, "blazon: the output couldn't be written")
  }

  code
}

fn run(command: Command) -> u8 {
  match command {
    :explain(blazon) => explain(blazon)
    :standard(blazon) => Console.print(standard.wording(read(blazon).shield))
    :compare(first, second) => return print_comparison(first, second)
    :words => Console.print(glossary.text().trim_end())
  }

  0
}

// `label` begins the message if the blazon is refused.
fn read(blazon: Str, label: Str = "") -> Reading {
  read_blazon(blazon) catch refusal { fail Refused { message: "{label}{refusal.message(blazon)}" } }
}

fn explain(blazon: Str) {
  reading = read(blazon)
  Console.print("English:  {english.describe(reading.shield)}")
  Console.print("Standard: {standard.wording(reading.shield)}")

  lines = implied.lines(blazon, reading.inferences)
  if not lines.is_empty() { Console.print("Filled in:\n{lines.join("\n")}") }
}

fn print_comparison(first_blazon: Str, second_blazon: Str) -> u8 {
  claim if succeeds {
    read_blazon(first_blazon) returns a
      and read_blazon(second_blazon) returns b
      and result == if a.shield == b.shield { 0 } else { 1 }
  }

  first = read(first_blazon, "first blazon, ").shield
  second = read(second_blazon, "second blazon, ").shield
  found = compare(first, second)
  Console.print(report.comparison(first, second, found).join("\n"))
  if found.differences.is_empty() { 0 } else { exit_different }
}
