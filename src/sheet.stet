// What the input files have in common: each is a CSV file with a header.
import csv
import ./units { Millis, Span }

pub data Mistake { line: Int, message: Text }

pub data Row { line: Int, cells: List<Text> }

// Every row has as many cells as the header.
pub data Sheet { header: Row, rows: List<Row> }

pub fn parse(text: Str) -> Sheet {
  var reader = csv.reader(text, ','), rows = List<Row>()
  {
    while reader.next() {
      rows.push(Row { line: reader.line, cells: reader.row.map(cell => copy cell.trim()) })
    }
  } catch e {
    fail Mistake { line: e.line, message: "{e.kind.message()}" }
  }

  if rows.is_empty() { fail Mistake { line: 1, message: "the file is empty" } }
  header = rows.remove(0)
  for row in rows {
    if row.cells.size != header.cells.size {
      fail row.mistake("expected {header.cells.size.with_noun("cell", "cells")}, as in the header")
    }
  }

  Sheet { header, rows }
}

pub fn Row.mistake(self, message: Str) -> Mistake { Mistake { line: @line, message } }

// Reads the duration in the first cell, for a row that starts when the rows above it end.
pub fn Row.duration(self, start: Millis) -> Span {
  claim if succeeds { start + result <= units.max_millis }

  millis = units.read_thousandths(@cells[0]) else fail @mistake("the duration has to be in seconds")
  if millis < 1 {
    fail @mistake("the duration has to be at least 0.001 seconds")
  }

  if millis > units.max_millis - start {
    fail @mistake("the durations add up to more than 1,000,000 seconds")
  }

  millis
}

test "a spreadsheet's byte-order mark, line ends and spaces are accepted" {
  expect parse("\u{feff}a, b\r\n\r\n1 ,\"2\"\r\n") == Sheet {
    header: Row { line: 1, cells: ["a", "b"] },
    rows: [Row { line: 3, cells: ["1", "2"] }],
  }
}

expect parse("\n") fails Mistake { line: 1, message: "the file is empty" }
expect parse("a,b\n1,2\n3\n") fails Mistake { line: 3, .. }
expect parse("a,b\n1,\"2\n") fails Mistake { line: 2, .. }
