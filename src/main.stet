// The command, which reads both files in full before it prints anything.
import cli
import io
import system
import ./meters
import ./nearest { Nearest }
import ./poem { Verse }
import ./prosody { Meter }
import ./report
import ./source { Mistake }
import ./survey

// Fits a poem's marked lines to a table of meters, and finds the meters that they all share.
//
// With --brief, only the lines that need work are shown. For example, in the meter =-=, a poem of
// the lines "=-=", "==" and "=~=" gets line 2's failure, and then "2 lines scan, and aren't shown."
//
// With --mend, a poem that has no meter is then shown its nearest meters, and each line's smallest
// mends, which turn, drop or add syllables. For example, in the meter =-=, the line "dil= hai="
// gets the mend "dil= [add -] hai=".
//
data Options {
  table_file: cli.File,  // the table of meters
  poem_file: cli.File?,  // the marked poem, which is read from standard input if it's left out
  brief: Bool,           // leave out the lines that scan, and say how many there are
  mend: Bool,            // if the poem has no meter, show the fewest changes that would give it one
}

Options is cli.Cli { table_file as "TABLE", poem_file as "POEM" }

table Exit    | code: u8 {
  meter_found | 0
  no_meter    | 1
  bad_input   | 2
  output_lost | 3
}

type BadInput { message: Text }

// Reads standard input if there's no file.
fn load<T: Owned>(file: cli.File?, parse: fn([u8]) -> T fails Mistake) -> T {
  name = file?.text() else "standard input"
  bytes = io.reader_or_stdin(file?.path()).read_all() catch e {
    fail BadInput { message: "{e.unquoted()}" }
  }

  parse(bytes) catch mistake {
    place = if mistake.line_number is some(number) { "{name}:{number}" } else { "{name}" }
    fail BadInput { message: "{place}: {mistake.message}" }
  }
}

fn run(options: Options) -> Exit {
  // Nothing is printed until both files have been read, and then it's about the whole of each.
  claim never uses Stdout except [print_report, print_mends]
  claim print_report.calls.size <= 1
  claim before print_report(all, shared, likeliest, verses, is_brief) {
    meters.parse returned all
      and poem.parse returned verses
      and shared == survey.shared_meters(all, verses)
      and likeliest == survey.likeliest_meters(all, verses)
      and is_brief == options.brief
  }

  claim if succeeds {
    any print_report(all, _, _, verses, _) returned _ {
      result is :meter_found | :no_meter
        and (result == :meter_found) == any meter in all { survey.poem_fits(meter, verses) }
    }
  }

  // Mends follow the whole report, and only when they're asked for and the poem has no meter.
  claim print_mends.calls.size <= 1
  claim if succeeds {
    (print_mends returned _) == (options.mend and result == :no_meter)
  }

  claim before print_mends(found, verses) {
    any print_report(all, _, _, reported, _) returned _ {
      verses == reported and nearest.is_nearest(found, all, verses)
    }
  }

  all = load(options.table_file, bytes => meters.parse(bytes))
  verses = load(options.poem_file, bytes => poem.parse(bytes))
  shared = survey.shared_meters(all, verses)
  likeliest = survey.likeliest_meters(all, verses)
  print_report(all, shared, likeliest, verses, options.brief)
  if not shared.is_empty() { return :meter_found }
  if options.mend {
    // The guess is only for speed. Any meter would give the same answer, but a near one lets the
    // search give up on the others sooner.
    guess = likeliest.first() else all[0]
    print_mends(nearest.find(all, verses, guess), verses)
  }

  :no_meter
}

fn print_report(
  all: [Meter],
  shared: [Meter],
  likeliest: [Meter],
  verses: [Verse],
  is_brief: Bool,
) {
  claim if succeeds and not is_brief {
    io.printed()
      == report.heading(shared).bytes
        + verses.flat_map(verse => report.section(all, likeliest, verse).bytes)
  }

  // Each line is either shown in full or counted, and never both.
  claim if succeeds and is_brief {
    io.printed()
      == report.heading(shared).bytes
        + verses
          .filter(verse => not survey.scans(likeliest, verse))
          .flat_map(verse => report.section(all, likeliest, verse).bytes)
        + report.left_out_sentence(verses.count(verse => survey.scans(likeliest, verse))).bytes
  }

  if is_brief {
    shown = verses.filter(verse => not survey.scans(likeliest, verse))
    print_lines(all, shared, likeliest, shown, verses.size - shown.size)
  } else {
    print_lines(all, shared, likeliest, verses, 0)
  }
}

// This is apart from `print_report` for the proof. A loop in `with_stdout` can't have an invariant
// about the output, and only does without one if it prints each item of a list that's a parameter.
fn print_lines(all: [Meter], shared: [Meter], likeliest: [Meter], shown: [Verse], left_out: Int) {
  claim if succeeds {
    io.printed()
      == report.heading(shared).bytes
        + shown.flat_map(verse => report.section(all, likeliest, verse).bytes)
        + report.left_out_sentence(left_out).bytes
  }

  io.with_stdout(add => {
    add(report.heading(shared))
    for verse in shown { add(report.section(all, likeliest, verse)) }
    add(report.left_out_sentence(left_out))
  })
}

fn print_mends(found: Nearest, verses: [Verse]) {
  claim if succeeds {
    io.printed()
      == report.nearest_heading(found).bytes + found.meters.flat_map(
        meter => verses.flat_map(verse => report.mend_section(meter, verse).bytes)
      )
  }

  io.with_stdout(add => add(report.nearest_heading(found)))
  for meter in found.meters { print_mends_for(meter, verses) }
}

// This is apart from `print_mends` for the proof, which then takes one loop at a time. With both
// loops in one function, it's found only by a long search.
fn print_mends_for(meter: Meter, verses: [Verse]) {
  claim if succeeds {
    io.printed() == verses.flat_map(verse => report.mend_section(meter, verse).bytes)
  }

  io.with_stdout(add => for verse in verses { add(report.mend_section(meter, verse)) })
}

fn report_error(exit: Exit, message: Str) -> u8 {
  io.report(exit.code, "taqti: {system.unquoted_line(message)}")
}

fn main() -> u8 {
  options = cli.read<Options>("taqti") catch e { return cli.report(e) }
  exit = run(options) catch e {
    return match e {
      BadInput(bad) => report_error(:bad_input, bad.message)
      io.Error(reason) => report_error(:output_lost, "the output is incomplete: {reason}")
    }
  }

  exit.code
}
