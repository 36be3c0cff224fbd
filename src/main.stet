// connections [--sweeps N] [--move-cost N] [NETWORK]
//
// Plans an hourly timetable, and prints how it compares with the old one. That has today's lines as
// they run, and any new lines where the old C module would place them.
import cli
import io
import ./moves { MoveCost }
import ./network { Network }
import ./network_file
import ./plan { Plan }
import ./report
import ./search { Effort, Sweeps }
import ./old_module
import ./timetable

// Shifts the lines of an hourly timetable to shorten changes.
data Options {
  network: cli.File?,       // the railway, as JSON (standard input if it's left out)
  sweeps: Sweeps = 1000,    // how long to search
  move_cost: MoveCost = 0,  // what one moved departure costs, in passenger minutes an hour
}

Options is cli.Cli { network as "NETWORK" }

table Exit     | code: u8 {
  no_timetable | 1
  bad_input    | 2
  output_lost  | 3
  disagreement | 4
}

// All that's ever printed, apart from --help, is one report. It's of the plan for the network that
// was read from the input.
claim before io.write_stdout(printed) {
  not io.write_stdout called
    and any report.of_plan(shown) returned text { text == printed and is_plan_for_input(shown) }
}

claim never uses Stdout except [io.write_stdout, cli.read, cli.report]

spec fn is_plan_for_input(shown: Plan) -> Bool {
  any Plan.new(network, _, _) returned made { made == shown and was_read(network) }
}

spec fn was_read(network: Network) -> Bool {
  any network_file.parse(source) returned parsed {
    parsed == network and any io.Reader.read_all(_, _) returned input { input == source }
  }
}

data Failure { exit: Exit, message: Text }

fn run(options: Options) {
  claim succeeds == (io.write_stdout returned _)

  // The price is the one that was asked for.
  claim before report.of_plan(shown) { shown.move_cost == options.move_cost }

  // It only says that it found no timetable if the old one isn't valid.
  claim if fails Failure { exit: :no_timetable, .. } {
    any old_module.old_times(network) returned times {
      was_read(network) and not timetable.is_valid(network, times)
    }
  }

  source = io.reader_or_stdin(options.network?.path()).read_all() catch e {
    fail Failure { exit: :bad_input, message: "{e}" }
  }

  network = network_file.parse(source) catch e {
    fail Failure { exit: :bad_input, message: e.message }
  }

  planned = Plan(network, Effort { sweeps: options.sweeps }, options.move_cost) catch refusal {
    fail match refusal {
      :none_found(closest) => Failure {
        exit: :no_timetable,
        message: "found no valid timetable. In the closest one:\n"
          + report.faults(network, closest).trim_end(),
      }
      :old_module_disagrees => Failure {
        exit: :disagreement,
        message: "the C module disagrees about the new timetable's conflicts or wait",
      }
    }
  }

  io.write_stdout(report.of_plan(planned)) catch e {
    fail Failure { exit: :output_lost, message: "the output is incomplete: {e}" }
  }
}

fn main() -> u8 {
  claim run called or any cli.report(_) returned code { code == result }
  claim if run called { (result == 0) == (run returned _) }
  claim if run called {
    (result == 1) == (run failed Failure { exit: :no_timetable, .. })
  }

  options = cli.read<Options>("connections") catch e { return cli.report(e) }
  run(options) catch failure {
    io.print_error("connections: {failure.message}")
    return failure.exit.code
  }

  0
}
