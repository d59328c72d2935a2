fn bytes_of(text: Str) -> Int? { ByteSize.read(text)?.bytes() }

test bytes_of {
  "0"          => 0
  "0G"         => 0
  "010"        => 10
  "999999999"  => 999_999_999
  "1k"         => 1024
  "2K"         => 2048
  "1m"         => 1_048_576
  "3M"         => 3_145_728
  "1g"         => 1_073_741_824
  "999999999G" => 1_073_741_822_926_258_176
}

test "a size's number is whole, plain and in range" {
  expect bytes_of(each("", "K", "-1", "-0", "+1", "1.5M", "1e3", "0x10", "1,000", " 1", "١"))
    is none
}

test "a size's number has a limit, whatever its unit" {
  expect bytes_of(each("1000000000", "1000000000K", "18446744073709551617")) is none
}

test "a size has no other units" {
  expect bytes_of(each("1B", "1T", "1KB", "1KiB", "1KK", "1K0", "1 K", "1K ", "1é")) is none
}

test "a size reads back as it's printed" (size: ByteSize) { expect ByteSize.read("{size}") == size }
