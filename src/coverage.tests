fn phone(number: Int) -> Phone { "+63917{number.zero_pad(7)}" }

test "a report that would overfill a tower is rejected whole, but a repeated one isn't" {
  var coverage = Coverage()
  coverage.connect("palo", 1)
  _ = coverage.reach("palo", List.filled_by(49_999, i => phone(i + 2)))

  expect coverage.reach("palo", [phone(0), phone(1)]) fails :full
  expect coverage.tower_of(phone(0)) is none

  _ = coverage.reach("palo", [phone(1), phone(1), phone(2)])
  expect coverage.phone_count("palo") == 50_000
}
