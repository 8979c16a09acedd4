// Why moving a decimal point is exact: each zero at the end of some digits is a factor of ten.
part of units

spec fn are_zeros(text: [u8]) -> Bool {
  every c in text { c == '0' }
}

proof fn only_zeros_divide(head: [u8], tail: [u8], quotient: Int) {
  require are_digits(tail)
  claim (value_of_digits(head + tail, 10) == quotient * pow10(tail.size))
    == (are_zeros(tail) and value_of_digits(head, 10) == quotient)
  decreases tail.size

  last = tail.last() else return
  earlier = tail[..tail.size - 1]
  only_zeros_divide(head, earlier, quotient)
  prove (head + tail)[..head.size + tail.size - 1] == head + earlier
  prove value_of_digits(head + tail, 10) == 10 * value_of_digits(head + earlier, 10) + (last - '0')
  prove quotient * pow10(tail.size) == 10 * (quotient * pow10(earlier.size))
  prove are_zeros(tail) == (are_zeros(earlier) and last == '0')
}

proof fn padding_is_exact(digits: [u8], zeros: [u8], decimals: Int, product: Int) {
  require are_zeros(zeros), decimals >= 0
  claim (value_of_digits(digits + zeros, 10) == product)
    == (value_of_digits(digits, 10) * pow10(zeros.size + decimals) == product * pow10(decimals))

  only_zeros_divide(digits, zeros, value_of_digits(digits, 10))
  pow10_of_sum(zeros.size, decimals)
}

proof fn dropping_is_exact(kept: [u8], dropped: [u8], places: Int, product: Int) {
  require are_digits(dropped), places >= 0
  claim (are_zeros(dropped) and value_of_digits(kept, 10) == product)
    == (value_of_digits(kept + dropped, 10) * pow10(places)
      == product * pow10(dropped.size + places))

  only_zeros_divide(kept, dropped, product)
  pow10_of_sum(dropped.size, places)
}
