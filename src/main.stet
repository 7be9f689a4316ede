// sheetplan EXPRESSION --pages COUNT --trays FILE [--down TRAY]...
//
// Checks the tray file, the whole expression and that every sheet has a tray to come from, and only
// then prints the plan.
part proofs/main

import cli
import io
import ./duplex { Sheets }
import ./expression
import ./grammar
import ./messages
import ./outage {
  Outage, chosen_source, first_stranded_sheet, no_row_is_stranded,
  the_first_stranded_page_is_a_front,
}
import ./report
import ./sets { ExactRow, Rows }
import ./selection { Choices, PageNumber, Items, Selection }
import ./trays { Tray, Trays }

// The comments on Options and its fields are the text of --help, so word them for the operator.

// Plans a two-sided print job, sheet by sheet. An expression such as '1@card, 2-10, (20-15,
// last)*2' lists pages and ranges. The part blank takes up one side and prints nothing. (...)
// groups parts, and [...] makes them a set, which shares no sheet with anything else, as in
// '[1-3]*25'. After a part, *N repeats it, @TRAY chooses its tray, /simplex gives each of its pages
// a sheet to itself, and /duplex lets them share one, as they do by default.
data Options {
  expression: Text,         // the pages to print, in order
  page_count: PageNumber,   // how many pages the document has
  tray_file: cli.File,      // lines such as "upper = A4 plain"; the first is the default tray
  down: List<cli.AnyText>,  // a tray that's down; the first other with its paper is used
}

Options is cli.Cli {
  expression as "EXPRESSION",
  page_count as "-p --pages COUNT",
  tray_file as "-t --trays FILE",
  down as "--down TRAY"
}

fn Options.down_names(self) -> List<Text> { @down.map(name => name.text()) }

table Failure  | exit_code: u8 {
  mistake      | 1
  stranded     | 1
  usage        | 2
  unreadable   | 2
  unknown_tray | 2
  lost_output  | 3
}

fn Failure.report(self, message: Str) -> u8 {
  io.print_error("sheetplan: {message}")
  @exit_code
}

fn refuse_stranded(tray: Frozen<Tray>) -> u8 {
  Failure.stranded.report(messages.stranded_sheet(tray.value))
}

// A claim can't name the calls of `add`, so they all go through this. Only tests check that.
fn write_line(line: Str, add: fn([u8]) fails io.Error) { add(line) }

fn write_plan(
  take rows: Rows,
  outage: Outage,
  columns: report.Columns,
  add: fn([u8]) fails io.Error,
) {
  // The lines are the heading, and then a row for each sheet in turn, numbered from 1.
  spec plan = (old rows).remaining()
  claim before write_line(line, _) {
    if write_line.calls.size == 0 {
      line == columns.heading()
    } else {
      plan.get(write_line.calls.size - 1) is some(row)
        and outage.source(row.sheet.front.tray) is some(tray)
        and line == columns.sheet_row(write_line.calls.size, row.set, tray.value, row.sheet)
    }
  }

  claim if succeeds { write_line.calls.size == plan.size + 1 }

  write_line(columns.heading(), add)
  var number = 0
  while rows.next() is some(row) {
    invariant 0 <= number <= plan.size and rows.remaining() == plan[number..]

    number += 1
    tray = outage.source(row.sheet.front.tray) else panic("a job with a stranded sheet was refused")
    write_line(columns.sheet_row(number, row.set, tray.value, row.sheet), add)
  }
}

fn print_plan(take rows: Rows, outage: Outage, columns: report.Columns) {
  io.with_stdout(add => write_plan(rows, outage, columns, add))
}

fn main() -> u8 {
  claim before write_plan(rows, outage, columns, _) {
    any cli.read<Options>(_, _, _, _, _) returned options {
      any io.read(path, _) returned tray_bytes {
        any trays.parse(_) returned loaded {
          path == options.tray_file.path()
            and is_plan_for(options, tray_bytes, loaded, rows.remaining(), columns)
            and can_be_printed(rows.remaining(), options.page_count, loaded)
            and works_around(outage, options.down_names(), loaded, rows.remaining())
        }
      }
    }
  }

  // A job is refused for want of a tray only if a sheet has none, and the first such is reported.
  claim before refuse_stranded(tray) {
    any cli.read<Options>(_, _, _, _, _) returned options {
      any trays.parse(_) returned loaded {
        grammar.meaning(options.expression, options.page_count, loaded) is some(items)
          and first_stranded_sheet(duplex.layout(items), options.down_names(), loaded) == tray
      }
    }
  }

  // A valid job's plan is written once, and exit code 0 means that all of it was.
  claim after expression.parse(_, _, _) returned _ { print_plan called or refuse_stranded called }
  claim write_plan.calls.size <= 1
  claim if result == 0 { print_plan returned _ and write_plan returned _ }

  // Each other exit code has the cause that README.md gives it.
  claim match result {
    0 => true
    1 => trays.parse failed _ or expression.parse failed _ or refuse_stranded called
    2 => cli.read<Options> failed _ or io.read failed _ or Outage.new failed _
    else => result == 3 and print_plan failed _
  }

  // A mistake gets no part of a plan. All that cli prints is the help.
  claim if result is 1 | 2 { print_plan never called }
  claim never uses Stdout except [print_plan, cli.read]
  claim never uses write_line except [write_plan]

  options = cli.read<Options>("sheetplan", reject_repeats: true) catch e {
    return Failure.usage.report(messages.bad_command_line(e))
  }

  tray_bytes = io.read(options.tray_file.path()) catch e {
    return Failure.unreadable.report(messages.unreadable_file(e))
  }

  loaded = trays.parse(tray_bytes) catch e {
    return Failure.mistake.report(messages.bad_tray_file(options.tray_file.text(), e))
  }

  names = options.down_names()
  outage = Outage(names, loaded) catch e {
    return Failure.unknown_tray.report(messages.unknown_down_tray(e.name, loaded))
  }

  wanted = expression.parse(options.expression, options.page_count, loaded) catch e {
    return Failure.mistake.report(messages.bad_expression(e, options.expression))
  }

  proof every_sheet_is_accounted_for(wanted.selection, outage, names, options.page_count, loaded)
  items = Items(wanted.selection, loaded.default)
  if outage.first_stranded(items) is some(tray) { return refuse_stranded(tray) }

  rows = Rows(Sheets(items))
  print_plan(rows, outage, report.Columns(options.page_count, loaded, wanted.has_set)) catch e {
    return Failure.lost_output.report(messages.lost_output(e))
  }

  0
}
