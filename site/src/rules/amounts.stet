// Amounts in words. Nothing here is rounded except by `roughly`, so the figures on the page add up.

pub fn weight(grams: Int) -> Text {
  if grams < 1000 { "{grams} g" } else { "{from_thousandths(grams)} kg" }
}

pub fn volume(milliliters: Int) -> Text {
  if milliliters < 1000 { "{milliliters} ml" } else { "{from_thousandths(milliliters)} L" }
}

pub fn length(millimeters: Int) -> Text { "{from_thousandths(millimeters * 100)} cm" }

// A volume to the nearest 10 ml, for one that's only an estimate.
pub fn roughly(milliliters: Int) -> Text { volume((milliliters + 5) / 10 * 10) }

fn from_thousandths(number: Int) -> Text {
  var decimals = (number % 1000).zero_pad(3)
  while decimals.ends_with("0") { decimals.truncate(decimals.size - 1) }
  if decimals.is_empty() { "{number / 1000}" } else { "{number / 1000}.{decimals}" }
}

expect [0, 999, 1000, 1050, 10_001].map(weight) == ["0 g", "999 g", "1 kg", "1.05 kg", "10.001 kg"]
expect volume(2500) == "2.5 L" and length(245) == "24.5 cm"
expect roughly(994) == "990 ml" and roughly(995) == "1 L"
