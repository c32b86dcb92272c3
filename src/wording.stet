// How times and numbers are written in the output.

// A day that runs past midnight goes on counting, as in 24:10:00.
pub fn clock(time: Int) -> Text {
  "{(time / 3600).zero_pad(2)}:{(time / 60 % 60).zero_pad(2)}:{(time % 60).zero_pad(2)}"
}

expect clock(9 * 3600 + 65) == "09:01:05" and clock(24 * 3600 + 600) == "24:10:00"
