test "recognizes each kind of slip" {
  expect find_slip(each(6_540_000, 65_400, 654, 6540), 654_000) == :shifted
  expect find_slip(each(6_554_000, 6_540_001), 654_000) == :extra_digit
  expect find_slip(64_000, 654_000) == :missing_digit
  expect find_slip(each(645_000, 564_000, 650_400), 654_000) == :swapped_digits
  expect find_slip(each(954_000, 654_000.01), 654_000) == :wrong_digit
  expect find_slip(each(6_590_000, 65_900, 3_270_001, 130_799), 654_000) == :out_of_scale
}

test "other differences aren't slips" {
  expect find_slip(each(654_000, 679_000, 456_000, 1_000_000), 654_000) is none
  expect find_slip(each(3_270_000, 130_800), 654_000) is none
  expect find_slip(654_000, each(0, -654_000)) is none
}

test "a small, round change of one digit is taken as deliberate" {
  expect not Slip.wrong_digit.is_likely(664_000, 654_000, 1000)
  expect Slip.wrong_digit.is_likely(each(754_000, 654_100), 654_000, 1000)
}

expect usual_step([654_000, 700_000]) == 1000 and usual_step([5.25, 10]) == 0.01
expect usual_step([]) == 0.01

test "a price can be compared with 2,000 fixed premiums of ten trillion" {
  expect find_slip(900, money.max_price * 2000 + 500) == :out_of_scale
}
