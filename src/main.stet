// advisers [--deadline DURATION] --helper NAME=COMMAND... [--docs NAME=PATTERN...]
//
// Talks to an editor on standard input and output, as if it were one code checker.
import cli
import io
import shlex
import sockets
import system
import ./coverage { Coverage, Pattern }
import ./session
import ./supervisor { HelperCommand }

// Presents several code-checking helpers to an editor as one.
data Options {
  helpers: List<(Text, Text)>,  // a helper to run, once for each, in order of priority
  // documents for that helper, which otherwise covers them all
  docs: List<(Text, Pattern)>,
  deadline: Deadline = 1s,  // how long a request waits for the helpers
}

Options is cli.Cli {
  helpers as "--helper NAME=COMMAND",
  docs as "--docs NAME=PATTERN",
  deadline as "--deadline DURATION"
}

type Deadline = Duration where it > 0s, "must be more than 0s"

fn parse_commands(helpers: [(Text, Text)]) -> List<HelperCommand> {
  if helpers.is_empty() { fail cli.invalid("advisers", "give at least one --helper") }
  var commands = List<HelperCommand>()
  for (name, line) in helpers {
    if name.is_empty() or commands.any(command => command.name == name) {
      fail cli.invalid("advisers", "each helper needs a name of its own")
    }

    words = shlex.split(line)
      else fail cli.invalid("advisers", "the command for {name} has an unfinished quote")
    program = words.first() else fail cli.invalid("advisers", "the command for {name} is empty")
    commands.push(HelperCommand { name, program, arguments: words[1..] })
  }

  commands
}

fn parse_docs(docs: [(Text, Pattern)], commands: [HelperCommand]) -> Map<Text, Coverage> {
  var lists = Map<Text, List<Pattern>>()
  for (name, pattern) in docs {
    if not commands.any(command => command.name == name) {
      fail cli.invalid("advisers", "--docs names {name}, which isn't a helper")
    }

    lists.get_or_insert(name, []).push(pattern)
  }

  Map.of(lists.keys(), name => (name, Coverage.new(lists[name])))
}

fn main() -> u8 {
  options = cli.read<Options>("advisers") catch e { return cli.report(e) }
  commands = parse_commands(options.helpers) catch e { return cli.report(e) }
  assigned = parse_docs(options.docs, commands) catch e { return cli.report(e) }
  (exit_code, received) =
    sockets.until_signal([:int, :term, :hup], 5s, () => serve(commands, options.deadline, assigned))
  if received is some(signal) { Signals.exit_with_signal(signal) }
  exit_code
}

fn serve(commands: [HelperCommand], deadline: Duration, assigned: Map<Text, Coverage>) -> u8 {
  session.run(commands, deadline, assigned) catch e {
    return match e {
      system.FsError(cause) => io.report(1, "advisers: can't read from the editor: {cause}")
      io.Error(cause) => io.report(1, "advisers: can't write to the editor: {cause}")
    }
  }

  0
}
