// sortline [--decimals N] [--off NAME]... FILE
//
// Reads a layout, and prints what it recovers. This is the only module that uses ports.
import cli
import io
import system
import ./layout
import ./limits
import ./plant
import ./report
import ./syntax

// Predicts what a recycling sorting line recovers. A layout has lines like these:
//
// feed infeed -> screen: PET 2, glass 3, cans 1
// machine screen
// overs -> bales: PET 90%, glass 5%
// again -> screen: PET 0.05
// unders -> mixed: rest
// bin bales wants PET
// bin mixed wants glass, cans
// limit bales: purity at least 90%
// limit bales: recovery at least 90%
// limit bales: content of glass, cans at most 8%
// limit mixed: recovery of PET at most 1/10
// limit screen: load at most 13
// limit screen: load of glass, cans at most 5
//
// The exit code is 4 if a limit is missed.
//
data Options {
  file: cli.FileOrDash,    // the layout, or - for standard input
  decimals: u8 = 3,        // round the figures to N decimal places
  off: List<cli.AnyText>,  // send all that enters this machine down its rest outlet
}

Options is cli.Cli {
  file as "FILE", decimals as "-d --decimals N", off as "--off NAME"
}

table Failure  | exit_code: u8 {
  trapped      | 1
  bad_input    | 2
  output_lost  | 3
  limit_missed | 4
}

// Prints the message on standard error, with any control characters escaped.
fn complain(failure: Failure, message: Str) -> u8 {
  io.report(failure.exit_code, "sortline: {system.unquoted_line(message)}")
}

fn main() -> u8 {
  // Once a layout has been run, 0 means that all its limits are met, and 4 that one isn't.
  claim every plant.simulate(simulated) returned flow {
    if result == 0 or result == 4 {
      (result == 0) == every limit in simulated.limits { limits.meets(simulated, flow, limit) }
    }
  }

  // The line that's run has just the machines off that the command line names.
  claim before plant.simulate(simulated) {
    every cli.read<Options>(_) returned given {
      every station in simulated.stations {
        station.is_off == any name in given.off { syntax.as_it_looks(name.text()) == station.name }
      }
    }
  }

  options = cli.read<Options>("sortline") catch e { return cli.report(e) }
  file = io.reader_or_stdin(options.file.path()).read_all() catch e {
    return complain(:bad_input, "{e}")
  }

  var design = layout.read(file) catch mistake {
    place = mistake.line.map(line => "line {line}: ") else ""
    return complain(:bad_input, "{place}{mistake.message}")
  }

  design.switch_off(options.off.map(name => name.text())) catch refused {
    return complain(:bad_input, "can't switch off {refused.name}: {refused.obstacle.words}")
  }

  tallies = plant.simulate(design) catch unsettled {
    for line in report.trap_refusal(design, unsettled.traps) { _ = complain(:trapped, line) }
    return Failure.trapped.exit_code
  }

  verdicts = design.limits.map(limit => limits.judge(design, tallies, limit))
  capacity = limits.capacity(tallies, verdicts)
  results = report.results(design, tallies, verdicts, capacity, options.decimals)
  io.with_stdout(add => add(results)) catch e {
    return complain(:output_lost, "the report is incomplete: {e}")
  }

  if verdicts.all(verdict => verdict.is_met) { 0 } else { Failure.limit_missed.exit_code }
}
