// How times and numbers are written in the output.
import unicode

// A day that runs past midnight goes on counting, as in 24:10:00.
pub fn clock(time: Int) -> Text {
  "{(time / 3600).zero_pad(2)}:{(time / 60 % 60).zero_pad(2)}:{(time % 60).zero_pad(2)}"
}

expect clock(9 * 3600 + 65) == "09:01:05" and clock(24 * 3600 + 600) == "24:10:00"

// Returns a dash if there's nothing to divide by, as with the mean of no waits.
pub fn ratio(part: i128, whole: i128) -> Text {
  if whole == 0 { "-" } else { (F64(part) / F64(whole)).to_fixed(1) }
}

pub fn percent(part: i128, whole: i128) -> Text {
  if whole == 0 { "-" } else { "{(100.0 * F64(part) / F64(whole)).to_fixed(0)}%" }
}

pub fn labeled(label: Str, cells: [Text]) -> List<Text> {
  var row: List<Text> = [label]
  row.extend(cells)
  row
}

// Lines up rows below a heading. The first `text_columns` are words, and the rest are numbers.
pub fn section(heading: Str, rows: [List<Text>], text_columns: Int = 1) -> Text {
  alignments = List.filled_by(rows[0].size, column => {
    if column < text_columns { unicode.Align.left } else { unicode.Align.right }
  })

  "\n{heading}\n{unicode.format_table(rows, alignments)}"
}

expect ratio(5, 3) == "1.7" and ratio(0, 0) == "-" and percent(2, 3) == "67%"
