// Lemmas about decimal text.
part of figures

proof fn leading_zeros_add_nothing(zeros: Int, digits: [u8]) {
  claim value_of_digits(repeated_byte('0', zeros) + digits, 10) == value_of_digits(digits, 10)
}

proof fn padding_keeps_value(n: Int, width: Int) {
  require n >= 0
  claim decimal(n).pad_start(width, '0') == zero_padded(n, width)
  claim are_digits(zero_padded(n, width)) and value_of_digits(zero_padded(n, width), 10) == n

  decimal_back(n)
  leading_zeros_add_nothing(width - decimal(n).size, decimal(n))
}

proof fn point_reads_back(before: [u8], after: [u8]) {
  require before.size >= 1 and after.size <= 16 and are_digits(before) and are_digits(after)
  claim is_number(before + "." + after) and places_in(before + "." + after) == after.size
  claim value_of(before + "." + after)
    == value_of_digits(before + after, 10) * pow10(16 - after.size)
}

proof fn digits_join(high: [u8], low: [u8]) {
  claim value_of_digits(high + low, 10)
    == value_of_digits(high, 10) * pow10(low.size) + value_of_digits(low, 10)
}

proof fn fixed_point_reads_back(units: Int, places: Int) {
  require units >= 0 and (places == 2 or places == 4)
  claim shows(fixed_point_text(units, places), units, places)

  (before, after) = (units / pow10(places), units % pow10(places))
  padding_keeps_value(after, places)
  digits_join(decimal(before), zero_padded(after, places))
  point_reads_back(decimal(before), zero_padded(after, places))
}

// The claims about what's shown all rest on these words, so here they're tried on examples.
pub proof fn numbers_read_as_people_do() {
  claim value_of("1.05") == 10_500_000_000_000_000 and places_in("1.05") == 2
  claim value_of("20.001") == 200_010_000_000_000_000 and is_number("20.001")
  claim not is_number("105") and not is_number(".05") and not is_number("-1.05")
}
