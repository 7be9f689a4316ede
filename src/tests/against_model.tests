// Compares the whole command with the slow model.
import server/scenarios { write_file }
import ./command { plan, refused, three_trays, with_trays }
import ./model { Job, Load, Printer, Source, Spacing, Stock, expected_rows }

fn expect_model_plan(job: Job, printer: Printer, down: List<Source> = []) {
  write_file("trays", printer.written())
  outcome = plan(job.written(), down: down.map(source => "{source.name}"))
  rows = expected_rows(job, printer, down) catch e {
    paper = printer.load(e.source).paper()
    expect outcome
      == refused(1, "tray {printer.name(e.source)} is down, and no working tray holds {paper}")
    return
  }

  expect outcome.exit_code == 0 and outcome.stderr.is_empty()
  expect outcome.stdout.lines().map(line => line.words().list().join(" ")) == rows
}

test "the printed plan matches the model" (job: Job, printer: Printer) with scenarios {
  with_trays(three_trays, () => expect_model_plan(job, printer))
}

// A generated job is often small, so this makes sure of sets that follow and hold other parts.
test "the printed plan matches the model, amid sets" (a: Job, b: Job, c: Job, printer: Printer)
    with scenarios {
  with_trays(
    three_trays,
    () => expect_model_plan(:repeat(:both(a, :set(:both(b, :set(c)))), 2), printer),
  )
}

// Generated trays seldom hold the same paper, so this tries each number of them that could.
test "the printed plan matches the model, with trays down" (
  job: Job,
  printer: Printer,
  a: Source,
  b: Source,
) with scenarios {
  with_trays(three_trays, () => {
    var shop = printer
    for refilled in Source.all {
      shop.loads[Int(refilled)].stock = printer.loads[0].stock
      expect_model_plan(job, shop, [a])
      expect_model_plan(job, shop, [a, b])
    }
  })
}

// Generated jobs seldom put two spellings of one paper on a sheet, so this tries every pair.
test "two pages share a sheet just when their papers are the same" with scenarios {
  front = Load { stock: each(Stock.all), is_respelled: false, spacing: :single, end: :lf }
  with_trays(
    three_trays,
    () => for stock in Stock.all {
      for spacing in Spacing.all {
        for is_respelled in [false, true] {
          back = Load { stock, is_respelled, spacing, end: :lf }
          printer = Printer { loads: [front, back, back], default: :upper, shouts_names: false }
          expect_model_plan(:both(:page(1), :from_tray(:page(2), :lower)), printer)
        }
      }
    },
  )
}
