// sheetplan EXPRESSION --pages COUNT --trays FILE
//
// Checks the tray file and the whole expression, and only then prints the plan.
import cli
import io
import ./duplex { Sheets }
import ./expression
import ./report
import ./selection { PageNumber, Pages }
import ./trays

// Plans a two-sided print job, sheet by sheet. An expression such as '1@card, 2-10, (20-15,
// last)*2' lists pages and ranges. (...) groups them, *N repeats a part, and @TRAY chooses its
// tray.
data Options {
  expression: Text,        // the pages to print, in order
  page_count: PageNumber,  // how many pages the document has
  tray_file: cli.File,     // lines such as "upper = A4 plain"; the first is the default tray
}

Options is cli.Cli {
  expression as "EXPRESSION", page_count as "-p --pages COUNT", tray_file as "-t --trays FILE"
}

table Failure | exit_code: u8 {
  mistake     | 1
  unreadable  | 2
  lost_output | 3
}

fn Failure.report(self, message: Str) -> u8 {
  io.print_error("sheetplan: {message}")
  @exit_code
}

fn print_plan(take sheets: Sheets, columns: report.Columns) {
  io.with_stdout(add => {
    add(columns.heading())
    var number = 0
    while sheets.next() is some(sheet) {
      number += 1
      add(columns.sheet_row(number, sheet))
    }
  })
}

fn main() -> u8 {
  options = cli.read<Options>("sheetplan") catch e { return cli.report(e) }
  tray_text = io.read_text(options.tray_file.path()) catch e {
    return Failure.unreadable.report(e.unquoted())
  }

  loaded = trays.parse(tray_text) catch e {
    return Failure.mistake.report("{options.tray_file.text()}: {e}")
  }

  wanted = expression.parse(options.expression, options.page_count, loaded) catch e {
    return Failure.mistake.report(report.point_at(e, options.expression))
  }

  sheets = Sheets(Pages(wanted, loaded.default))
  print_plan(sheets, report.Columns(options.page_count, loaded)) catch e {
    return Failure.lost_output.report("the plan is incomplete: {e.unquoted()}")
  }

  0
}
