// Lemmas about reading and printing digits.
part of numeral

pub proof fn shows_itself(text: [u8], number: Reading) {
  require unsigned_reading(text) == number

  claim shows(text, number)
}

// A text shows whatever is left when marks are cut from its ends.
pub proof fn shows_inside(text: [u8], from: Int, to: Int, number: Reading) {
  require 0 <= from <= to <= text.size, shows(text[from..to], number)
  require every at, c in text { from <= at < to or is_mark(c) }

  claim shows(text, number)

  prove every start in 0..=to - from {
    every end in start..=to - from {
      if shows_between(text[from..to], start, end, number) {
        shows_between(text, from + start, from + end, number)
      }
    }
  }
}

pub proof fn shows_trimmed(text: [u8], number: Reading) {
  require shows(text.trim(), number)

  claim shows(text, number)

  from = spaces_from(text, 0)
  shows_inside(text, from, from + text.trim().size, number)
}

proof fn padded_digits(number: Int, width: Int) {
  require number >= 0

  spec digits = decimal(number).pad_start(width, '0')
  claim digits.size >= width and value_of_digits(digits, 10) == number
  claim every c in digits { '0' <= c <= '9' }

  leading_zeros(width - decimal(number).char_count(), decimal(number))
}

proof fn leading_zeros(count: Int, digits: [u8]) {
  claim value_of_digits(repeated_byte('0', count) + digits, 10) == value_of_digits(digits, 10)
}

pub proof fn whole_reads_back(number: Int, width: Int) {
  require number >= 0

  spec digits = zero_padded(number, width)
  claim unsigned_reading(digits) == Reading { units: number, places: 0 }
  claim digits.size > 0 and value_of_digits(digits, 10) == number
  claim every c in digits { '0' <= c <= '9' }
}

pub proof fn fraction_reads_back(whole: Int, width: Int, fraction: Int, places: Int) {
  require whole >= 0, 1 <= places <= 3, 0 <= fraction < Int(10).power(places)

  spec before = zero_padded(whole, width)
  spec after = zero_padded(fraction, places)
  claim unsigned_reading(before + "." + after)
    == Reading { units: whole * Int(10).power(places) + fraction, places }

  prove after.size == places
  whole_reads_back(whole, width)
  whole_reads_back(fraction, places)
  digits_join(before, after)
}

proof fn digits_join(high: [u8], low: [u8]) {
  claim value_of_digits(high + low, 10)
    == value_of_digits(high, 10) * Int(10).power(low.size) + value_of_digits(low, 10)
}

// A number whose text ends in zeros is a multiple of that power of ten.
pub proof fn zeros_divide(text: [u8], number: Reading) {
  require signed_reading(text) == number

  spec fraction = text.cut('.').1 else []
  claim fraction.size == number.places
  claim every places in 0..number.places {
    if every at in places..number.places { fraction[at] == '0' } {
      max(number.units, -number.units) % big.power(10, number.places - places) == 0
    }
  }

  unsigned = if text.first() == '-' { text[1..] } else { text }
  point = unsigned.find('.') else unsigned.size
  digits = unsigned[..point] + fraction
  prove every places in 0..number.places {
    if every at in places..number.places { fraction[at] == '0' } {
      value_of_digits(digits, 10) % big.power(10, number.places - places) == 0
    }
  } by {
    trailing_zeros(digits, number.places - places)
  }
}

proof fn trailing_zeros(digits: [u8], count: Int) {
  require 0 <= count <= digits.size,
    every at in digits.size - count..digits.size { digits[at] == '0' }

  claim value_of_digits(digits, 10)
    == value_of_digits(digits[..digits.size - count], 10) * big.power(10, count)
  claim value_of_digits(digits, 10) % big.power(10, count) == 0

  if count > 0 { trailing_zeros(digits[..digits.size - 1], count - 1) }
}
