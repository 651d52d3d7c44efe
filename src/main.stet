// irqplan: the command line. Only this file does input and output.
import cli
import io
import printf
import ./board { Board, Tick }
import ./compare { Divergence }
import ./image { Image }
import ./linkage { is_runnable }
import ./listing { listing }
import ./parse { parse }
import ./plan { Plan }
import ./run { explain_divergence, run }
import ./shortage { explain_shortage, explain_size }

// Maps a board's tasks onto its spare interrupt lines.
type Command =
  | plan(board: cli.File)      // print the tables and their memory cost
  | run(board: cli.File, Run)  // run the tables on the simulated controller, beside the reference

data Run {
  ticks: Tick = 80,  // how long to run
  trace: Bool,       // print every event
}

Command is cli.Cli
Run is cli.Cli

table Trouble | exit_code: u8 {
  shortage    | 1
  bad_input   | 2
  lost_output | 3
  divergence  | 4
}

type Failure { trouble: Trouble, message: Text }

fn read_board(file: cli.File) -> Board {
  text = io.read_text(file.path()) catch e {
    fail Failure { trouble: :bad_input, message: "{e.unquoted()}" }
  }

  parse(text) catch mistake {
    place = if mistake.line_number is some(number) { ":{number}" } else { "" }
    message = printf.replace_control_chars("{file.path()}{place}: {mistake.message}")
    fail Failure { trouble: :bad_input, message }
  }
}

fn build(board: Board) -> (Plan, Image) {
  plan = Plan.of(board) catch shortage {
    fail Failure { trouble: :shortage, message: explain_shortage(board, shortage) }
  }

  image = Image.of(board, plan) catch too_large {
    fail Failure { trouble: :shortage, message: explain_size(board, too_large) }
  }

  (plan, image)
}

fn print_run(board: Board, image: Image, options: Run) {
  proved require is_runnable(board, image)

  io.with_stdout(
    print => run(board, image, options.ticks, options.trace, print)
  ) catch Divergence(divergence) {
    fail Failure { trouble: :divergence, message: explain_divergence(board, divergence) }
  }
}

fn execute(command: Command) {
  match command {
    :plan(file) => {
      board = read_board(file)
      (plan, image) = build(board)
      io.with_stdout(print => print(listing(board, plan, image)))
    }
    :run(file, options) => {
      board = read_board(file)
      (_, image) = build(board)
      print_run(board, image, options)
    }
  }
}

// Does the job, reports any trouble, and returns the exit code.
fn exit_code_of(job: fn() fails Failure | io.Error) -> u8 {
  job() catch e {
    failure = match e {
      Failure(failure) => failure
      io.Error(lost) => Failure {
        trouble: :lost_output,
        message: "The output is incomplete: {lost}",
      }
    }

    io.print_error(failure.message)
    return failure.trouble.exit_code
  }

  0
}

fn main() -> u8 {
  command = cli.read<Command>("irqplan") catch e { return cli.report(e) }
  exit_code_of(() => execute(command))
}
