// A lemma for each form of notation, which says what it reads as.
part of angle

pub proof fn whole_degrees_read(degrees: Int) {
  require degrees >= 0

  claim unsigned_angle(decimal(degrees) + "°") == degrees * ticks_per_degree

  numeral.whole_reads_back(degrees, 0)
  field_reads(decimal(degrees), "°", [])
}

pub proof fn decimal_degrees_read(degrees: Int, fraction: Int, places: Int) {
  require degrees >= 0, 1 <= places <= 3, 0 <= fraction < Int(10).power(places)

  spec number = decimal(degrees) + "." + zero_padded(fraction, places)
  claim unsigned_angle(number + "°")
    == degrees * ticks_per_degree + 3_600 * fraction * Int(10).power(3 - places)

  numeral.fraction_reads_back(degrees, 0, fraction, places)
  field_reads(number, "°", [])
}

pub proof fn minutes_read(degrees: Int, minutes: Int) {
  require degrees >= 0, 0 <= minutes < 60

  spec rest = zero_padded(minutes, 2) + "'"
  claim unsigned_angle(decimal(degrees) + "°" + rest)
    == degrees * ticks_per_degree + minutes * 60_000

  numeral.whole_reads_back(degrees, 0)
  numeral.whole_reads_back(minutes, 2)
  field_reads(decimal(degrees), "°", rest)
  field_reads(zero_padded(minutes, 2), "'", [])
}

pub proof fn decimal_minutes_read(degrees: Int, minutes: Int, tenths: Int) {
  require degrees >= 0, 0 <= minutes < 60, 0 <= tenths < 10

  spec number = zero_padded(minutes, 2) + "." + zero_padded(tenths, 1)
  claim unsigned_angle(decimal(degrees) + "°" + (number + "'"))
    == degrees * ticks_per_degree + minutes * 60_000 + tenths * 6_000

  numeral.whole_reads_back(degrees, 0)
  numeral.fraction_reads_back(minutes, 2, tenths, 1)
  field_reads(decimal(degrees), "°", number + "'")
  field_reads(number, "'", [])
}

pub proof fn seconds_read(degrees: Int, minutes: Int, seconds: Int) {
  require degrees >= 0, 0 <= minutes < 60, 0 <= seconds < 60

  spec last = zero_padded(seconds, 2) + "\""
  spec rest = zero_padded(minutes, 2) + "'" + last
  claim unsigned_angle(decimal(degrees) + "°" + rest)
    == degrees * ticks_per_degree + minutes * 60_000 + seconds * 1_000

  numeral.whole_reads_back(degrees, 0)
  numeral.whole_reads_back(minutes, 2)
  numeral.whole_reads_back(seconds, 2)
  field_reads(decimal(degrees), "°", rest)
  field_reads(zero_padded(minutes, 2), "'", last)
  field_reads(zero_padded(seconds, 2), "\"", [])
}

proof fn field_reads(number: [u8], mark: [u8], rest: [u8]) {
  require mark.size > 0, numeral.is_mark(mark[0])

  claim if unsigned_reading(number) is some(Reading { units, places }) and places <= 3 {
    next_field(number + mark + rest, mark)
      == Field { thousandths: units * Int(10).power(3 - places), rest }
  }
}
