// Reading what she types into a field, such as "2.5", "800 g" or "6 lb 4 oz".
import ./amounts
import ./jars
import ./pan
import ./recipe { Amount }

pub const most_jars_of_a_size = 200

pub type Measure = weight | volume | length | count

// The kinds of field. `unit` is what a bare number means. The limits are in g, ml or mm.
pub table Entry | measure: Measure | unit: Str | least: Int        | most: Int {
  fruit         | :weight          | "kg"      | 200               | 100_000
  simmered      | :weight          | "kg"      | 10                | 100_000
  sugar         | :weight          | "kg"      | 0                 | 100_000
  juice         | :volume          | "ml"      | 100               | 400_000
  pan           | :volume          | "liters"  | pan.smallest_pan  | pan.largest_pan
  pan_side      | :length          | "cm"      | 40                | 800
  jar_size      | :volume          | "ml"      | jars.smallest_jar | jars.largest_jar
  jar_count     | :count           | ""        | 0                 | most_jars_of_a_size
}

// The amount in g, ml or mm, or none if the text isn't one or is outside this field's limits.
pub fn Entry.read(self, text: Str) -> Amount? {
  claim if result is some(amount) { @least <= amount <= @most }

  amount = try @parse(text)
  if @least <= amount <= @most { Amount.of(amount) } else { none }
}

// What to tell her if `read` gives none.
pub fn Entry.complaint(self, text: Str) -> Text {
  if text.is_blank() { return "Pop a number in here first." }
  range = "from {@show(@least)} to {@show(@most)}"
  amount = @parse(text) else return "That doesn't look like an amount {range}."
  "That reads as {@show(amount)}, and it needs to be {range}."
}

pub fn Entry.show(self, amount: Int) -> Text {
  match @measure {
    :weight => amounts.weight(amount)
    :volume => amounts.volume(amount)
    :length => amounts.length(amount)
    :count => "{amount}"
  }
}

fn Entry.parse(self, text: Str) -> Int? {
  terms = terms_in(text.lower_ascii())
  millionths = match terms {
    [only] if only.unit.is_empty() => try Term { ..only, unit: @unit }.millionths(@measure)
    [only] => try only.millionths(@measure)
    [wholes, part] => try add_part(@measure, wholes, part)
    else => return none
  }

  (millionths + 500_000) / 1_000_000
}

const units_with_parts = [("kg", "g"), ("lb", "oz"), ("l", "ml"), ("cm", "mm")]

// Two numbers are only one amount if they're whole units and then part of another, as in
// "6 lb 4 oz". Anything else may be a slip, or the same amount said twice, as in "1 kg 2.2 lb".
fn add_part(measure: Measure, wholes: Term, part: Term) -> Int? {
  (large, small) = (try unit_size(measure, wholes.unit), try unit_size(measure, part.unit))
  are_paired = units_with_parts.any(
    pair => unit_size(measure, pair.0) == large and unit_size(measure, pair.1) == small
  )
  if not are_paired or wholes.number.to_int() is none or not part.number[0].is_digit() {
    return none
  }

  extra = try part.millionths(measure)
  if extra < large * 1000 { (try wholes.millionths(measure)) + extra } else { none }
}

// A unit's size, in thousandths of a g, ml or mm.
table unit_size(measure: Measure, unit: Str) -> Int? {
  :weight | "g" or "gram" or "grams"             => 1000
  :weight | "kg" or "kgs" or "kilo" or "kilos"   => 1_000_000
  :weight | "oz" or "ounce" or "ounces"          => 28_350
  :weight | "lb" or "lbs" or "pound" or "pounds" => 453_592
  :volume | "ml"                                 => 1000
  :volume | "l" or "liter" or "liters" or "litre" or "litres" => 1_000_000
  :length | "mm"                                 => 1000
  :length | "cm"                                 => 10_000
  :length | "in" or "inch" or "inches"           => 25_400
  :count  | ""                                   => 1000
  _       | _                                    => none
}

type Term { number: Text = "", unit: Text = "" }

// The amount, in millionths of a g, ml or mm.
fn Term.millionths(self, measure: Measure) -> Int? {
  size = try unit_size(measure, @unit)
  size * (try thousandths_in(@number, is_whole: size == 1000))
}

// Cuts text into numbers, each with whatever follows it as its unit.
fn terms_in(text: Str) -> List<Term> {
  var terms = List<Term>(), was_in_number = false
  for char in text.trim().chars {
    is_in_number = char is '0'..='9' | '.' | ','
    if terms.is_empty() or (is_in_number and not was_in_number) { terms.push(Term {}) }
    edit term = terms[terms.size - 1]
    if is_in_number {
      term.number.push_char(char)
    } else if not char.is_space() {
      term.unit.push_char(char)
    }

    was_in_number = is_in_number
  }

  terms
}

// A point and a comma both mark decimals, so "1,500 kg" is a kilo and a half. In a unit that's only
// counted whole, they can only mark thousands, so "1,500 g" is the same weight.
fn thousandths_in(number: Str, is_whole: Bool = false) -> Int? {
  spelled = number.replace(",", ".")
  (before, mark) = spelled.cut('.')
  after = mark else ""
  if before.size + after.size > 7 or after.size > 3 { return none }
  digits = Int(try "{before}{after}".parse_digits(10))
  if not is_whole { return digits * 10.pow(3 - after.size) }
  if mark is none or (after.size == 3 and digits >= 1000) { digits * 1000 } else { none }
}
