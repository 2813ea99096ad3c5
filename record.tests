const sample = "HV1041 RVD2011 2011-06-15 12345678 2000 -13690 550"

// Returns the sample with one field replaced.
fn sample_with(field: Field, text: Str) -> Text {
  var fields = sample.split(' ').map(part => "{part}")
  fields[Int(field)] = text
  fields.join(" ")
}

test "each field is read from its place in the line" {
  expect Record.parse(sample) == Record {
    id: "HV1041",
    realization: "RVD2011",
    epoch: Date { year: 2011, month: 6, day: 15 },
    height_um: 12_345_678,
    height_sigma_um: 2000,
    rate_nm_per_day: -13_690,
    rate_sigma_nm_per_day: 550,
  }
}

test "a line is written back as the same text" {
  line = each(
    sample,
    "A 1 0000-01-01 0 0 0 0",
    "LOW-1 R-2 2024-02-29 -99999999999 0 -999999999 0",
    "ABCDEFGHIJKLMNOPQRSTUVWXYZ-01234 R 9999-12-31 99999999999 99999999999 999999999 999999999",
  )
  expect Record.parse(line).line() == line
}

test "a line needs seven fields, with one space between them" {
  expect Record.parse("") fails :field_count(1)
  expect Record.parse("HV1041 RVD2011 2011-06-15 12345678 2000 -13690") fails :field_count(6)
  expect Record.parse("{sample} 1") fails :field_count(8)
  expect Record.parse("{sample} ") fails :field_count(8)
  expect Record.parse(sample.replace(" ", "  ")) fails :field_count(13)
}

test "a name is 1 to 32 capitals, digits and hyphens" {
  field = each(Field.id, :realization)
  name = each("", "hv1041", "A/B", "..", "Å1", "ABCDEFGHIJKLMNOPQRSTUVWXYZ-012345")
  expect Record.parse(sample_with(field, name)) fails :invalid(field)
}

// The claims use `is_name` too, so they wouldn't notice a slip in it.
test "a name may have every capital, digit and hyphen, anywhere, and no other character" {
  allowed = "ABCDEFGHIJKLMNOPQRSTUVWXYZ0123456789-"
  for code in 0..256 {
    char = Char.of(u32(code)) else panic("that's a character")
    for name in ["{char}", "{char}A", "A{char}A", "A{char}"] {
      expect is_name(name) == allowed.contains("{char}")
    }
  }
}

test "a name may have every length from 1 to 32, and no other" {
  for size in 0..100 { expect is_name("A".repeat(size)) == (1 <= size <= 32) }
}

test "an epoch is a real date" {
  epoch = each("", "2011-02-29", "2011-6-15", "2011.45", "2011-06-15T00:00:00Z")
  expect Record.parse(sample_with(:epoch, epoch)) fails :invalid(:epoch)
}

test "a number has one spelling" {
  field = each(Field.height, :height_sigma, :rate, :rate_sigma)
  number = each("", "-", "+7", "007", "-0", "1.5", "1e3", "7\n", "99999999999999999999")
  expect Record.parse(sample_with(field, number)) fails :invalid(field)
}

test "a number just outside its field's range is refused" {
  (field, number) = each(
    (Field.height, 100_000_000_000),
    (Field.height, -100_000_000_000),
    (Field.height_sigma, 100_000_000_000),
    (Field.height_sigma, -1),
    (Field.rate, 1_000_000_000),
    (Field.rate, -1_000_000_000),
    (Field.rate_sigma, 1_000_000_000),
    (Field.rate_sigma, -1),
  )
  expect Record.parse(sample_with(field, "{number}")) fails :invalid(field)
}

expect "{ParseError.field_count(1)}" == "it has 1 field instead of 7"
expect "{ParseError.invalid(:rate_sigma)}" == "its rate_sigma field isn't valid"
