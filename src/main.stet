// The command, which reads the planner's files and prints a plan.
import cli
import io
import system
import ./input
import ./max_changes { MaxChanges }
import ./mistake { Mistake, Source }
import ./report
import ./search
import ./study { Study }
import ./turns

const bad_input: u8 = 2
const lost_output: u8 = 3

// Divides feeders among load-shedding stages, so that each sheds close to its target in every
// profile.
data Options {
  stages: cli.File,  // CSV with the columns stage and target_kw
  // CSV with the columns feeder, stage (the current one), protected (yes or no) and optionally
  // pinned (yes to leave the feeder as it is, or else no or blank)
  feeders: cli.File,
  demand: cli.File,  // CSV with the column feeder, and a column of kilowatts for each profile
  max_changes: MaxChanges?,  // plan for each of these caps on changes, as in 0,10,25
  time_limit: Duration = 10s,  // how long to search
  tasks: turns.TaskCount = 16,  // how many tasks search at once
  seed: Int = 1,  // each task's seed is made from this
}

Options is cli.Cli

fn Options.file(self, source: Source) -> Str {
  match source {
    :stages => @stages.text()
    :feeders => @feeders.text()
    :demand => @demand.text()
  }
}

fn load_study(options: Options) -> Study {
  input.read_study(
    io.read_text(options.stages.path()),
    io.read_text(options.feeders.path()),
    io.read_text(options.demand.path()),
  )
}

fn explain(mistake: Mistake, options: Options) -> Text {
  line = if mistake.line is some(number) { ":{number}" } else { "" }
  "{options.file(mistake.source)}{line}: {mistake.message}"
}

fn complain(exit_code: u8, message: Str) -> u8 {
  io.report(exit_code, "block-search: {system.unquoted_line(message)}")
}

fn main() -> u8 {
  // The search gets the options that were given, and the study that was read.
  claim before search.find_plans(study, caps, settings) {
    last cli.read<Options> returned options
      and last load_study(options) returned loaded
      and study.value == loaded
      and caps == (options.max_changes?.caps else [loaded.feeders.size])
      and settings.time_limit == options.time_limit
      and settings.task_count == options.tasks
      and settings.seed == options.seed
  }

  claim before report.describe(plan) { last search.find_plan returned found and plan == found }
  claim before report.compare(shortlist) {
    last search.find_plans returned found and shortlist == found
  }

  options = cli.read<Options>("block-search") catch e { return cli.report(e) }
  study = Frozen.of(load_study(options)) catch e {
    return match e {
      Mistake(mistake) => complain(bad_input, explain(mistake, options))
      io.Error(error) => complain(bad_input, "{error.unquoted()}")
    }
  }

  settings = turns.Settings {
    time_limit: options.time_limit,
    task_count: options.tasks,
    seed: options.seed,
  }

  output = if options.max_changes is some(max_changes) {
    repair_count = study.repair_count()
    if max_changes.caps[0] < repair_count {
      return complain(bad_input, "--max-changes must be at least {repair_count}")
    }

    report.compare(search.find_plans(study, max_changes.caps, settings))
  } else {
    report.describe(search.find_plan(study, settings))
  }

  io.write_stdout(output) catch e {
    return complain(lost_output, "the output is incomplete: {e.unquoted()}")
  }

  0
}
