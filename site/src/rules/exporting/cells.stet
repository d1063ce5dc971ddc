// How both CSV files write a line of cells, and a cell of several words.
import csv

pub fn csv_line(cells: [Text]) -> Text {
  claim result == as_line(cells)

  var line = ""
  csv.add_exact_row(edit line, cells, ',')
  line
}

pub fn spaced(words: [Text]) -> Text {
  claim if every word in words { not word.bytes.has(' ') } {
    every word: Text {
      if word != "" { has_word(result, word) == words.has(word) }
    }
  }

  words.join(" ")
}

pub spec fn as_line(cells: [Text]) -> [u8] { csv.format_row(cells, cells.size, ',') + "\r\n" }

pub spec fn has_word(cell: [u8], word: [u8]) -> Bool { cell.parts(' ').has(word) }
