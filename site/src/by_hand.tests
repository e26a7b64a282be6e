// Shares as a client would work them out on paper, with nothing from the page's own code.

// Long division, which goes up if the next digit is 5 or more.
pub fn points_by_hand(part: Int, whole: Int, places: Int) -> Text {
  var digits = part * 100 / whole, rest = part * 100 % whole
  for _ in 0..places {
    digits = digits * 10 + rest * 10 / whole
    rest = rest * 10 % whole
  }

  if rest * 10 / whole >= 5 { digits += 1 }
  text = digits.zero_pad(places + 1)
  if places == 0 { text } else { "{text[..text.size - places]}.{text[text.size - places..]}" }
}

pub fn percent_by_hand(part: Int, whole: Int) -> Text {
  if whole == 0 { return "–" }
  match points_by_hand(part, whole, 0) {
    "0" if part > 0 => "<1%"
    "100" if part < whole => ">99%"
    points => "{points}%"
  }
}

expect [0, 1, 2].map(places => points_by_hand(23, 160, places)) == ["14", "14.4", "14.38"]

expect [0, 1, 2, 397, 398, 400].map(part => percent_by_hand(part, 400))
  == ["0%", "<1%", "1%", "99%", ">99%", "100%"]
