// A benchmark's record, and the line of text that the register publishes it as:
//
//     HV1041 RVD2011 2011-06-15 12345678 2000 -13690 550

must only panic explicitly

import time { Date }

// Identifies a benchmark or a datum realization. Small letters aren't allowed, so that a benchmark
// has only one spelling. An id that a caller typed is put in capitals before it's used as one.
pub type Name = Text where is_name(it)

// The register's format gives a length 11 digits, which is 100 km, and a rate 9, which is 1 m a
// day.
pub type Height = Int where -99_999_999_999 <= it <= 99_999_999_999
pub type HeightSigma = Int where 0 <= it <= 99_999_999_999
pub type Rate = Int where -999_999_999 <= it <= 999_999_999
pub type RateSigma = Int where 0 <= it <= 999_999_999

// The fields are in the order of the line's. A sigma is a standard uncertainty.
pub data Record {
  id: Name,
  realization: Name,
  epoch: Date,
  height_um: Height,
  height_sigma_um: HeightSigma,
  rate_nm_per_day: Rate,  // This is negative where the ground sinks.
  rate_sigma_nm_per_day: RateSigma,
}

pub type Field = id | realization | epoch | height | height_sigma | rate | rate_sigma
pub type ParseError = field_count(Int) | invalid(Field)

pub ParseError is Shown {
  fn text(self) -> Text {
    match self {
      :field_count(count) => "it has {count.with_noun("field", "fields")} instead of 7"
      :invalid(field) => "its {field.name} field isn't valid"
    }
  }
}

pub fn is_name(text: Str) -> Bool {
  1 <= text.size <= 32 and text.bytes.all(byte => byte is 'A'..='Z' | '0'..='9' | '-')
}

// The text of each field, which is what the claims below say that a line consists of.
spec fn Record.fields(self) -> [[u8]] {
  [
    @id,
    @realization,
    time.date_text(@epoch),
    signed_decimal(@height_um),
    signed_decimal(@height_sigma_um),
    signed_decimal(@rate_nm_per_day),
    signed_decimal(@rate_sigma_nm_per_day),
  ]
}

// Reads a line, without its line ending.
pub fn Record.parse(line: Str) -> Record fails ParseError {
  claim if succeeds { result.fields() == line.parts(' ') }
  claim if succeeds { result.line() == line }

  fields = line.split(' ').list()
  [id, realization, epoch, height, height_sigma, rate, rate_sigma] =
    fields else fail :field_count(fields.size)

  Record {
    id: Name.of(id) else fail :invalid(:id),
    realization: Name.of(realization) else fail :invalid(:realization),
    epoch: Date.parse(epoch) else fail :invalid(:epoch),
    height_um: Height.of(parse_number(height, :height)) else fail :invalid(:height),
    height_sigma_um: HeightSigma.of(parse_number(height_sigma, :height_sigma))
      else fail :invalid(:height_sigma),
    rate_nm_per_day: Rate.of(parse_number(rate, :rate)) else fail :invalid(:rate),
    rate_sigma_nm_per_day: RateSigma.of(parse_number(rate_sigma, :rate_sigma))
      else fail :invalid(:rate_sigma),
  }
}

// Writes the record as the register does, without a line ending.
pub fn Record.line(self) -> Text {
  claim result == @fields().join(" ") by { unfold @fields().join(" ") 7 }

  height = "{@height_um} {@height_sigma_um}"
  rate = "{@rate_nm_per_day} {@rate_sigma_nm_per_day}"
  "{@id} {@realization} {@epoch} {height} {rate}"
}

// Spellings such as +7, 007 and -0 are refused, because they wouldn't be written back the same.
fn parse_number(text: Str, field: Field) -> Int fails ParseError {
  claim if succeeds { text == signed_decimal(result) }

  number = text.to_int() else fail :invalid(field)
  if text != "{number}" { fail :invalid(field) }
  number
}

// Every record's line is accepted, and gives that record.
pub proof fn line_parses_back(record: Record) {
  claim Record.parse(record.line()) returns record

  spec fields = record.fields()
  prove not record.id.bytes.has(' ')
  prove not record.realization.bytes.has(' ')
  time.date_text_round_trip(record.epoch, time.date_text(record.epoch))
  prove not time.date_text(record.epoch).has(' ')
  number_is_a_field(record.height_um)
  number_is_a_field(record.height_sigma_um)
  number_is_a_field(record.rate_nm_per_day)
  number_is_a_field(record.rate_sigma_nm_per_day)
  prove every field in fields { not field.has(' ') }
  joined_fields_split_back(fields)
  prove record.line().parts(' ') == fields
}

pub proof fn line_has_no_line_feed(record: Record) {
  claim not record.line().bytes.has('\n')

  // These steps keep the search short.
  prove not record.id.bytes.has('\n') and not record.realization.bytes.has('\n')
  prove not time.date_text(record.epoch).has('\n')
  prove every field in record.fields() { not field.has('\n') }
}

proof fn number_is_a_field(number: Int) {
  claim not signed_decimal(number).has(' ')
  claim parsed_int(signed_decimal(number)) == some(number)
}

proof fn joined_fields_split_back(fields: [[u8]]) {
  require fields.size > 0, every field in fields { not field.has(' ') }
  claim fields.join(" ").parts(' ') == fields

  last = fields.size - 1
  if last > 0 { joined_fields_split_back(fields[..last]) }
}
