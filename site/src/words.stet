// How areas, years and lists are written on the page.

// Writes an area without trailing zeros, as in "1.25" or "3".
pub fn number(ares: Int) -> Text {
  (whole, hundredths) = ((ares / 100).with_commas(), ares % 100)
  if hundredths == 0 { return whole }
  if hundredths % 10 == 0 {
    "{whole}.{hundredths / 10}"
  } else {
    "{whole}.{hundredths.zero_pad(2)}"
  }
}

pub fn hectares(ares: Int) -> Text { "{number(ares)} ha" }

// A sign alone wouldn't say which way a net area goes.
pub fn net(borrowed: Int) -> Text {
  if borrowed == 0 { return hectares(0) }
  "{hectares(borrowed.abs())} {if borrowed > 0 { "borrowed" } else { "lent" }}"
}

expect [-150, 0, 5].map(net) == ["1.5 ha lent", "0 ha", "0.05 ha borrowed"]

pub fn years(count: Int) -> Text { count.with_noun("year", "years") }

expect [1, 2, 15].map(years) == ["1 year", "2 years", "15 years"]
expect [0, 5, 50, 100, 125, 123_456].map(number) == ["0", "0.05", "0.5", "1", "1.25", "1,234.56"]

// Joins names as a sentence would.
pub fn list(names: [Text]) -> Text {
  last = names.last() else return ""
  if names.size == 1 { last } else { "{names[..names.size - 1].join(", ")} and {last}" }
}

expect list(["a"]) == "a"
  and list(["a", "b"]) == "a and b"
  and list(["a", "b", "c"]) == "a, b and c"

pub fn shorten(name: Str, longest: Int) -> Text {
  if name.char_count() <= longest { return name }
  var short = ""
  for letter in name.chars {
    if short.char_count() < longest - 1 { short.push_char(letter) }
  }

  "{short}…"
}

expect shorten("Queñua", 6) == "Queñua" and shorten("Queñua", 5) == "Queñ…"
