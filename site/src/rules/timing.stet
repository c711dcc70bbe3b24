// Lengths of time, as a stage manager writes them.

// Ten hours is more than any one scene or costume needs, so a longer time is a slip of the keys.
pub type Seconds = Int where 0 <= it <= 36_000

// Reads "4:30", "1:04:30", "45s" or "4m". A bare number, such as "4" or "4.5", is in minutes.
pub fn parse(typed: Str) -> Seconds? {
  text = typed.trim().lower_ascii()
  if text.has(':') { return parse_clock(text) }
  if text.strip_suffix("s") is some(seconds) { return parse_amount(seconds, 1.0) }
  parse_amount(text.strip_suffix("min") else text.strip_suffix("m") else text, 60.0)
}

fn parse_amount(text: Str, unit: F64) -> Seconds? {
  amount = try text.trim().to_float()
  Seconds.of(try (amount * unit).round().to_int())
}

fn parse_clock(text: Str) -> Seconds? {
  fields = text.split(':').list()
  if fields.size > 3 { return none }

  var total: Seconds = 0
  for index, field in fields {
    amount = try Seconds.of(try field.parse_digits(10))
    if index > 0 and (field.size != 2 or amount >= 60) { return none }
    total = try Seconds.of(total * 60 + amount)
  }

  total
}

// Writes "4:30", or "1:04:30" from an hour on.
pub fn clock(seconds: Int) -> Text {
  (minutes, rest) = (seconds / 60, (seconds % 60).zero_pad(2))
  if minutes < 60 { return "{minutes}:{rest}" }
  "{minutes / 60}:{(minutes % 60).zero_pad(2)}:{rest}"
}
