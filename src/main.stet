// The command that drives the library. It reads two files, and prints the library's answer.
import cli
import io
import json
import printf
import system
import ./advice { advise }
import ./advice_text { advice_lines }
import ./decision { Verdict, decide }
import ./explanation { explain }
import ./lessons { lesson }
import ./rulebook { EmptyCode, Rulebook, UnknownName }
import ./trip { Trip }

// Decides whether a license covers a vehicle and its trailer. RULES and TRIP are JSON files.
type Command =
  | check(rules: cli.File, trip: cli.File)   // explain the verdict, and exit with 1 if it's a no
  | pairs(rules: cli.File, trip: cli.File)   // show examples on both sides of the deciding limits
  | advise(rules: cli.File, trip: cli.File)  // say what it would take, and exit as check does

Command is cli.Cli

data BadInput { message: Text }

// A json.Error's own text hides the names of categories and codes, which the instructor needs.
fn bad_json(file: cli.File, error: json.Error) -> BadInput {
  place = if error.path.is_empty() { "" } else { "{error.path}: " }
  BadInput { message: "{file}: {place}{error.reason}" }
}

fn read_file(file: cli.File) -> List<u8> {
  io.read(file.path()) catch e { fail BadInput { message: "{e.unquoted()}" } }
}

fn read_rules(file: cli.File) -> Rulebook {
  source = read_file(file)
  Rulebook.parse(source) catch e {
    fail match e {
      json.Error(error) => bad_json(file, error)
      UnknownName(name) => BadInput { message: "{file}: {name}" }
      EmptyCode(code) => BadInput { message: "{file}: {code}" }
    }
  }
}

fn read_trip(file: cli.File) -> Trip {
  source = read_file(file)
  Trip.parse(source) catch e { fail bad_json(file, e) }
}

// The lines have names from the files in them, which mustn't be able to control the terminal.
fn print_lines(lines: [Text]) {
  io.with_stdout(add => for line in lines { add("{printf.replace_control_chars(line)}\n") })
}

fn exit_code(verdict: Verdict) -> u8 {
  if verdict is :allowed { 0 } else { 1 }
}

fn run(command: Command) -> u8 {
  match command {
    :check(rules_file, trip_file) => {
      book = read_rules(rules_file)
      trip = read_trip(trip_file)
      print_lines(explain(book, trip))
      exit_code(decide(book, trip).verdict)
    }
    :pairs(rules_file, trip_file) => {
      print_lines(lesson(read_rules(rules_file), read_trip(trip_file)))
      0
    }
    :advise(rules_file, trip_file) => {
      book = read_rules(rules_file)
      trip = read_trip(trip_file)
      given = advise(book, trip)
      print_lines(advice_lines(given, trip.date))
      exit_code(given.verdict)
    }
  }
}

fn main() -> u8 {
  command = cli.read<Command>("what-may-i-drive") catch e { return cli.report(e) }
  run(command) catch e {
    message = match e {
      BadInput(input) => input.message
      UnknownName(name) => "in the driver's license: {name}"
      io.Error(error) => "{error.unquoted()}"
    }

    io.report(2, "what-may-i-drive: {system.unquoted_line(message)}")
  }
}
