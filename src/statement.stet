// Reads one line of a description, such as `run tail head length=40m rise=2m  # the climb`.
import ./amount { Amount, float, hundred_percent, plain }

// What's wrong with a description. It has no line if it's about the whole.
pub data Problem { line: Int?, message: Text }

pub table Keyword | names: Int | naming: Str                           | settings: Str {
  belt            | 0          | "no name"                             | "speed mass strength sag start brake friction rollers spacing hold"
  pulley          | 1          | "one name"                            | "wrap drag mass"
  run             | 2          | "two names, where it begins and ends" | "length rise bags friction rollers spacing"
  drive           | 1          | "one name"                            | "at grip efficiency share"
  takeup          | 0          | "no name"                             | "at plate carriage spare"
  condition       | 1          | "one name"                            | "friction grip"
}

// The ranges are far wider than any real belt's. They keep a step's force within 64 bits.
pub table Quantity | key: Str     | unit: Str | low: Amount | high: Amount {
  speed            | "speed"      | "m/s"     | 0.001       | 100
  belt_mass        | "mass"       | "kg/m"    | 0.001       | 10_000
  strength         | "strength"   | "kN"      | 0.001       | 100_000
  sag              | "sag"        | "%"       | 0.01        | 100
  start            | "start"      | "s"       | 0.1         | 100_000
  brake            | "brake"      | "s"       | 0.1         | 100_000
  hold             | "hold"       | "%"       | 0           | 100
  friction         | "friction"   | ""        | 0           | 2
  rollers          | "rollers"    | "kg/m"    | 0           | 10_000
  spacing          | "spacing"    | "m"       | 0           | 100
  length           | "length"     | "m"       | 0.001       | 100_000
  rise             | "rise"       | "m"       | -100_000    | 100_000
  bags             | "bags"       | "kg/m"    | 0           | 10_000
  wrap             | "wrap"       | "deg"     | 1           | 359
  drag             | "drag"       | "N"       | 0           | 1_000_000
  pulley_mass      | "mass"       | "kg"      | 0           | 1_000_000
  grip             | "grip"       | ""        | 0.01        | 1
  efficiency       | "efficiency" | "%"       | 1           | 100
  share            | "share"      | ""        | 1           | 100
  plate            | "plate"      | "kg"      | 0.1         | 1_000_000
  carriage         | "carriage"   | "kg"      | 0           | 1_000_000
  spare            | "spare"      | ""        | 0           | 100
  friction_scale   | "friction"   | "%"       | 1           | 1000
  grip_scale       | "grip"       | "%"       | 1           | 1000
}

pub fn Quantity.range(self) -> Text { "from {plain(@low)}{@unit} to {plain(@high)}{@unit}" }

// Whether a percentage of a setting is still in that setting's range, with no rounding.
pub fn stays_in_range(quantity: Quantity, amount: Amount, percent: Amount) -> Bool {
  i128(quantity.low.units) * hundred_percent
    <= i128(amount.units) * percent.units
    <= i128(quantity.high.units) * hundred_percent
}

pub type Statement {
  pub readonly line: Int,
  pub readonly keyword: Keyword,
  pub readonly names: List<Text>,
  settings: Map<Text, Text>,
} where names.size == keyword.names

// Whether this is a line's first word, outside any comment.
pub spec fn begins_with(line: [u8], word: [u8]) -> Bool {
  words = line.cut('#').0.word_list()
  words.size > 0 and words[0] == word
}

// Returns none for a line that's blank or only a comment.
pub fn parse(line: Int, text: Str) -> Statement? {
  claim if succeeds {
    every keyword: Keyword {
      begins_with(text, keyword.name) == (result is some(found) and found.keyword == keyword)
    }
  }

  words = text.cut('#').0.words().list()
  first = try words.first()
  keyword = Keyword.from_name(first) else {
    keywords = Keyword.all.map(each => each.name).join(", ")
    fail Problem { line, message: "'{first}' isn't one of: {keywords}" }
  }

  var names = List<Text>(), settings = Map<Text, Text>()
  for word in words[1..] {
    if word.chars.any(char => char.is_unsafe_to_print()) {
      fail Problem { line, message: "the line has a control character" }
    }

    (key, some(value)) = word.cut('=') else {
      if word.has(',') or not settings.is_empty() {
        fail Problem {
          line,
          message: "unexpected '{word}': a name has no comma, and a setting has no space",
        }
      }

      names.push(word)
      continue
    }

    if not keyword.settings.words().has(key) {
      fail Problem { line, message: "a {first} has no setting '{key}', only: {keyword.settings}" }
    }

    if settings.has(key) { fail Problem { line, message: "{key} is given twice" } }
    settings[key] = value
  }

  if names.size != keyword.names {
    fail Problem { line, message: "a {first} takes {keyword.naming}" }
  }

  Statement { line, keyword, names, settings }
}

pub fn Statement.problem(self, take message: Text) -> Problem { Problem { line: @line, message } }

pub fn Statement.has(self, quantity: Quantity) -> Bool { @settings.has(quantity.key) }

pub fn Statement.text(self, key: Str) -> Text {
  @settings.get(key) else fail @problem("this {@keyword.name} needs {key}=")
}

// A setting that has no default has to be given.
pub fn Statement.amount(self, quantity: Quantity, default: Amount? = none) -> Amount {
  if default is some(amount) and not @has(quantity) { return amount }
  text = @text(quantity.key)
  if text.strip_suffix(quantity.unit) is some(digits)
      and Amount.read(digits) is some(amount)
      and quantity.low <= amount <= quantity.high {
    return amount
  }

  fail @problem(
    "{quantity.key} has to be {quantity.range()}, with at most 6 decimals, and not '{text}'"
  )
}

pub fn Statement.number(self, quantity: Quantity, default: Amount? = none) -> F64 {
  float(@amount(quantity, default))
}

pub fn Statement.whole_number(self, quantity: Quantity, default: Amount) -> Int {
  amount = @amount(quantity, default)
  if amount.round(0, :down) != amount { fail @problem("{quantity.key} has to be a whole number") }
  amount.to_int(:down)
}
