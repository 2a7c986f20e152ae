// What the input files have in common: each is a CSV file with a header.
import csv
import ./units { Billionths, Millis, Span }

pub data Mistake { line: Int, message: Text }

pub data Row { line: Int, cells: List<Text> }

// Every row has as many cells as the header.
pub data Sheet { header: Row, rows: List<Row> }

pub fn parse(text: Str) -> Sheet {
  var reader = csv.reader(text, ','), rows = List<Row>()
  {
    while reader.next() {
      rows.push(Row { line: reader.line, cells: reader.row.map(cell => copy cell.trim()) })
    }
  } catch e {
    fail Mistake { line: e.line, message: "{e.kind.message()}" }
  }

  if rows.is_empty() { fail Mistake { line: 1, message: "the file is empty" } }
  header = rows.remove(0)
  for row in rows {
    if row.cells.size != header.cells.size {
      fail row.mistake("expected {header.cells.size.with_noun("cell", "cells")}, as in the header")
    }
  }

  Sheet { header, rows }
}

pub fn Row.mistake(self, message: Str) -> Mistake { Mistake { line: @line, message } }

// Adds up the durations of a file's rows. It's the total that's rounded to the millisecond, since
// the errors from rounding each row would add up.
pub type Stopwatch { nanos: Billionths = 0 }
  claim units.nearest_thousandths(@nanos) <= units.max_millis

pub fn Stopwatch.new() -> Stopwatch { Stopwatch {} }

pub fn Stopwatch.millis(self) -> Millis { units.nearest_thousandths(@nanos) }

// Adds the duration in the row's first cell, and returns how many milliseconds that moves it on.
pub fn Stopwatch.add(edit self, row: Row) -> Span {
  claim if succeeds { @millis() == (old self).millis() + result }

  nanos =
    units.read_billionths(row.cells[0]) else fail row.mistake("the duration has to be in seconds")
  start = @millis()
  end = units.nearest_thousandths(@nanos + nanos)
  if end == start or units.nearest_thousandths(nanos) == 0 {
    fail row.mistake("the duration has to be at least 0.001 seconds")
  }

  if end > units.max_millis {
    fail row.mistake("the durations add up to more than 1,000,000 seconds")
  }

  @nanos += nanos
  end - start
}

test "a spreadsheet's byte-order mark, line ends and spaces are accepted" {
  expect parse("\u{feff}a, b\r\n\r\n1 ,\"2\"\r\n") == Sheet {
    header: Row { line: 1, cells: ["a", "b"] },
    rows: [Row { line: 3, cells: ["1", "2"] }],
  }
}

expect parse("\n") fails Mistake { line: 1, message: "the file is empty" }
expect parse("a,b\n1,2\n3\n") fails Mistake { line: 3, .. }
expect parse("a,b\n1,\"2\n") fails Mistake { line: 2, .. }
