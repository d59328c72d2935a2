// A size as it's written on the command line, such as 4096 or 10M.

const digits = ascii_set("0123456789")

type Count = Int where 0 <= it <= 999_999_999

table Unit | suffix: Str | bytes: Int {
  byte     | ""          | 1
  kib      | "K"         | 1024
  mib      | "M"         | 1024 * 1024
  gib      | "G"         | 1024 * 1024 * 1024
}

pub type ByteSize { count: Count, unit: Unit }

pub const zero = ByteSize { count: 0, unit: :byte }

pub fn ByteSize.bytes(self) -> Int { @count * @unit.bytes }

pub ByteSize is Shown {
  fn text(self) -> Text { "{@count}{@unit.suffix}" }
}

pub ByteSize is FromText {
  misfit = "has to be a whole number from 0 to 999999999, with an optional K, M or G"

  fn read(text: Str) -> ByteSize? {
    end = text.skip(0, digits)
    count = try Count.of(try text[..end].parse_digits(10))
    unit = try Unit.all.first_where(one => one.suffix.equals_no_case_ascii(text[end..]))
    ByteSize { count, unit }
  }
}
