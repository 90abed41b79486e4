// Lets one piece of code keep its numbers in as few bytes as they need.

pub trait Width: Plain + Ordered + Addable {
  const limit: Int  // This is the largest number that fits.
  of_int(number: Int) -> Self
  int(self) -> Int
}

pub u8 is Width {
  limit = 255
  fn of_int(number: Int) -> u8 { u8(number) }
  fn int(self) -> Int { self }
}

pub u16 is Width {
  limit = 65_535
  fn of_int(number: Int) -> u16 { u16(number) }
  fn int(self) -> Int { self }
}

pub u32 is Width {
  limit = (1 << 32) - 1
  fn of_int(number: Int) -> u32 { u32(number) }
  fn int(self) -> Int { self }
}

pub Int is Width {
  limit = Int.max_value()
  fn of_int(number: Int) -> Int { number }
  fn int(self) -> Int { self }
}
