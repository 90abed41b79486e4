expect parse("512") == 512
expect parse("4k") == 4096 and parse("4K") == 4096
expect parse("1,500B") == 1500 and parse("1,500") == 1500
expect parse("65,536T") == 1 << 56

test "anything else is refused" {
  expect parse(each("", "0", "0K", "K", "-1", "+1", "1.5K", "1,5K", "4KB", "4é", "0x10")) is none
  expect parse(each("65537T", "9999999999999T", "9223372036854775808", "9223372036854775808K"))
    is none
}

expect text(0) == "0"
  and text(1500) == "1,500B"
  and text(1536) == "1,536B"
  and text(3 << 20) == "3M"

test "a size that's shown can be typed back" (bytes: Amount, kibibytes: u16) {
  expect parse(text(bytes)) == bytes
  round = (Int(kibibytes) + 1) * 1024
  expect parse(text(round)) == round
}
