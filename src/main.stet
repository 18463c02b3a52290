// jam-bars [options] BALLOTS ENTRIES
//
// This is the only module that touches files. The rest take values and return values.
import cli
import io
import system
import ./categories { Category, Subject, chart_file }
import ./chart
import ./input
import ./jam { Jam }
import ./ranking { Rules }
import ./renames { Renames }
import ./report
import ./resampling { Plan, Resamples }
import ./results { Results }
import ./score { Positive, Pull }
import ./screening { Screened }
import ./warnings

// Ranks a game jam's entries in each of its categories, and saves a chart for each.
data Options {
  ballots: cli.File,  // CSV with the columns voter, entry and time, and one for each category
  entries: cli.File,  // CSV with the columns entry and team
  out: cli.File?,     // folder for the charts (default: charts)
  // the categories to rank, with commas between them (default: Fun,Art,Theme)
  categories: List<Text>,
  overall: List<Text>,  // also rank by these categories together, with weights, as in fun=2,art
  rename: List<cli.AnyText>,  // correct voters' names, as in jon_42=Jonathan,Ana=Anna
  min_votes: Positive = 3,  // votes that an entry needs to be ranked in a category
  pull: Pull = 5,  // imaginary votes at the overall mean that each entry is given
  seed: Int = 1,  // chooses the resamples, and never changes a score or a place
  resamples: Resamples = 1000,  // how many times to resample the voters
}

Options is cli.Cli {
  ballots as "BALLOTS",
  entries as "ENTRIES",
  out as "-o --out DIR",
  categories as "--categories LIST",
  overall as "--overall LIST",
  rename as "--rename LIST"
}

type Failure = bad_input(Text) | write_failed(Text)

fn main() -> u8 {
  options = cli.read<Options>("jam-bars") catch e { return cli.report(e) }
  run(options) catch failure {
    return match failure {
      :bad_input(message) => report_error(2, message)
      :write_failed(message) => report_error(3, message)
    }
  }

  0
}

// Prints the message on standard error, with any control characters escaped, and returns the code.
fn report_error(exit_code: u8, message: Str) -> u8 {
  io.report(exit_code, "jam-bars: {system.unquoted_line(message)}")
}

fn run(options: Options) {
  // What's screened is what was read, with its names corrected, and what's ranked is what passed,
  // by the options given.
  claim before screening.screen(cast, listed) {
    any renames_of(lists) returned given {
      lists == options.rename and any input.read_entries(_) returned read_entries {
        identical(listed, given.correct_teams(read_entries))
          and any input.read_ballots(_, known, _) returned read {
            identical(known, read_entries)
              and any Renames.correct_ballots(used, uncorrected) returned corrected {
                identical(used, given) and uncorrected == read and cast == corrected
              }
          }
      }
    }
  }

  claim before results.of(counted, listed, _, chosen_rules, chosen_plan) {
    chosen_rules == Rules { min_votes: options.min_votes, pull: options.pull }
      and chosen_plan == Plan { seed: options.seed, resamples: options.resamples }
      and any screening.screen(_, teams) returned passed {
        counted == passed.counted and identical(listed, teams)
      }
  }

  asked = categories_of(options.categories)
  subjects = subjects_of(asked, options.overall)
  corrections = renames_of(options.rename)
  written = read_jam(options, asked)
  written_voters = written.voters()
  corrected = correct_names(written, corrections)
  warning_lines = warnings.of(written_voters, corrected.entries, corrections)
  judged = judge(corrected, subjects, options)

  // Saving can still refuse the input, and a refused run prints no warning, so it comes first.
  save_charts(options, judged) catch io.Error(e) { fail Failure.write_failed(e.unquoted()) }
  print_warnings(warning_lines)
  print_standings(judged)
}

// A repeated option's lists are read as one, since dropping any of them could change who wins.
fn whole_list(lists: [Text]) -> Text? {
  if lists.is_empty() { none } else { lists.join(",") }
}

fn categories_of(lists: [Text]) -> List<Category> {
  categories.parse(whole_list(lists) else "Fun,Art,Theme") catch e {
    fail Failure.bad_input("--categories: {e}")
  }
}

// In the order of their tables.
fn subjects_of(asked: [Category], overall: [Text]) -> List<Subject> {
  var subjects = asked.map(category => Subject.category(category))
  if whole_list(overall) is some(list) {
    criteria = categories.parse_overall(list, asked) catch e {
      fail Failure.bad_input("--overall: {e}")
    }

    subjects.push(:overall(criteria))
  }

  subjects
}

fn renames_of(lists: [cli.AnyText]) -> Renames {
  escaped = whole_list(lists.map(list => list.text())) else return Renames.empty()

  // An argument's bytes that aren't UTF-8 arrive as escapes, which would pass for a name that
  // nobody has. Going back to the bytes that were typed lets such a name be refused.
  typed = system.raw_name_bytes(escaped)
  joined = typed.utf8() else fail Failure.bad_input("--rename: a name isn't UTF-8")
  renames.parse(joined) catch e { fail Failure.bad_input("--rename: {e}") }
}

fn read_jam(options: Options, asked: [Category]) -> Jam {
  entries_text = read_text(options.entries)
  entries = input.read_entries(entries_text) catch e {
    fail Failure.bad_input("{options.entries.text()}: {e}")
  }

  ballots_text = read_text(options.ballots)
  ballots = input.read_ballots(ballots_text, entries, asked) catch e {
    fail Failure.bad_input("{options.ballots.text()}: {e}")
  }

  Jam { entries, ballots }
}

fn read_text(file: cli.File) -> Text {
  io.read_text(file.path()) catch e { fail Failure.bad_input(e.unquoted()) }
}

fn correct_names(take written: Jam, corrections: Renames) -> Jam {
  ballots = corrections.correct_ballots(take written.ballots) catch e {
    fail Failure.bad_input("--rename: {e}")
  }

  Jam { entries: corrections.correct_teams(take written.entries), ballots }
}

// All that the standings and the charts show.
data Judged { screened: Screened, rules: Rules, plan: Plan, tables: List<Results> }

fn judge(take corrected: Jam, subjects: [Subject], options: Options) -> Judged {
  // Taking the jam apart frees the unscreened ballots before the resamples need their memory.
  Jam { entries, ballots } = take corrected
  screened = screening.screen(ballots, entries)
  rules = Rules { min_votes: options.min_votes, pull: options.pull }
  plan = Plan { seed: options.seed, resamples: options.resamples }
  tables = subjects.map(subject => results.of(screened.counted, entries, subject, rules, plan))
  Judged { screened, rules, plan, tables }
}

fn save_charts(options: Options, judged: Judged) {
  folder: Path = options.out?.path() else "charts"
  io.make_folders(folder)
  _lock = io.lock("{folder}/")  // Two runs at once mustn't leave a mix of their charts.

  for shown in judged.tables {
    path = chart_path(folder, shown.subject)
    if io.is_same_file(path, options.ballots.path())
        or io.is_same_file(path, options.entries.path()) {
      fail Failure.bad_input("{chart_file(shown.subject.title())} would overwrite an input")
    }
  }

  for shown in judged.tables {
    io.save(chart_path(folder, shown.subject), chart.draw(shown, judged.rules, judged.plan))
  }
}

fn chart_path(folder: Path, subject: Subject) -> Path { "{folder}/{chart_file(subject.title())}" }

fn print_warnings(lines: [Text]) {
  for line in lines { Log.line("jam-bars: warning: {system.unquoted_line(line)}") }
}

fn print_standings(judged: Judged) {
  io.with_stdout(add => {
    add(report.summary(judged.screened))
    for shown in judged.tables { add("\n{report.standings(shown)}") }
  }) catch e {
    fail Failure.write_failed("the output is incomplete: {e}")
  }
}
