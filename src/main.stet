// spoon [RECIPE] --serves N [--at-least] [--measures LIST]... [--scale STEP] [--stray PERCENT]
//   [--nearby PERCENT]
import cli
import glue
import io
import printf
import ./kitchen
import ./numerals
import ./plan { Plan, Request }
import ./recipe
import ./refusal { Refusal }
import ./report
import ./search
import ./tolerance { Tolerance }

// Scales a recipe to the cups, spoons and scale that you own.
data Options {
  recipe: cli.File?,     // the recipe, or else standard input
  serves: Text,          // the servings wanted
  at_least: Bool,        // never make fewer servings than --serves
  measures: List<Text>,  // what you own, as in "1 cup, 1/3 cup, 1 tsp, 100 ml"
  scale: Text?,          // the step that your scale reads in, as in "5 g" or "0.1 oz"
  stray: Text = "5%",    // how far an ingredient may stray, unless its line says
  nearby: Text = "35%",  // how far the yield may be from the servings wanted
}

Options is cli.Cli {
  recipe as "RECIPE",
  serves as "-s --serves N",
  at_least as "--at-least",
  measures as "-m --measures LIST",
  scale as "--scale STEP",
  stray as "--stray PERCENT",
  nearby as "--nearby PERCENT"
}

table Cause   | exit_code: u8 {
  unworkable  | 1
  bad_input   | 2
  lost_output | 3
  bad_search  | 4
}

type Failure { cause: Cause, message: Text }

fn bad_input(take message: Text) -> Failure { Failure { cause: :bad_input, message } }

fn parse_tolerance(option: Str, text: Str) -> Tolerance {
  tolerance.parse(text) else fail bad_input("{option} needs a percentage below 100%, such as 5%")
}

fn parse_scale(text: Str) -> kitchen.Scale {
  kitchen.parse_scale(text) else fail bad_input(
    "--scale needs a whole number or a decimal above 0, in g or oz, such as 5 g"
  )
}

fn read_request(options: Options) -> Request {
  claim if succeeds { result.at_least == options.at_least }

  if options.measures.is_empty() and options.scale is none {
    fail bad_input("--measures is needed, unless you give --scale (see --help)")
  }

  wanted = numerals.parse_positive(options.serves)
    else fail bad_input("--serves needs a number above 0, such as 6 or 2.5")
  measures = kitchen.parse_measures(options.measures.join(",")) catch e {
    shown = printf.replace_control_chars(e.text)
    fail bad_input(
      "--measures: \"{shown}\" isn't a measure, such as 1/2 cup, 1 tbsp, 1/4 tsp, 5 ml or 1 l"
    )
  }

  scale = options.scale.map(text => parse_scale(text))
  stray = parse_tolerance("--stray", options.stray)
  nearby = parse_tolerance("--nearby", options.nearby)

  bytes = io.reader_or_stdin(options.recipe?.path()).read_all() catch e { fail bad_input("{e}") }
  text = bytes.utf8() else fail bad_input("the recipe isn't UTF-8 text")
  written = recipe.parse(text, stray) catch e { fail bad_input(e.message()) }
  Request { recipe: written, measures, scale, wanted, nearby, at_least: options.at_least }
}

fn find_plan(request: Request) -> Plan {
  search.find_plan(request) catch e {
    fail match e {
      Refusal(refused) => Failure { cause: :unworkable, message: report.describe_refusal(refused) }
      plan.Flaw(flaw) => Failure {
        cause: :bad_search,
        message: "a bug: the search's answer broke a rule ({flaw})",
      }
      glue.LibraryError(error) => Failure {
        cause: :bad_search,
        message: "the search failed: {error}",
      }
      NoAnswer(_) => Failure { cause: :bad_search, message: "the search gave no answer" }
    }
  }
}

fn run(options: Options) {
  text = report.describe_plan(find_plan(read_request(options)))
  io.write_stdout(text) catch e {
    fail Failure { cause: :lost_output, message: "the output is incomplete: {e}" }
  }
}

fn main() -> u8 {
  // Apart from --help, all that's printed describes a checked plan for the request that was read.
  claim never uses Stdout except [io.write_stdout, cli.read, cli.report]
  claim before io.write_stdout(printed) {
    any report.describe_plan(plan) returned described {
      printed == described and any read_request(_) returned request { plan.request == request }
    }
  }

  options = cli.read<Options>("spoon") catch e { return cli.report(e) }
  run(options) catch failure {
    io.print_error("spoon: {failure.message}")
    return failure.cause.exit_code
  }

  0
}
