// How the models write figures. They don't use src/sizes.stet, or a slip there would go unseen.

// The models' sizes are all below 1K.
pub fn bytes_text(count: Int) -> Text {
  if count == 0 { "0" } else { "{count}B" }
}

pub fn plural(count: Int, noun: Str) -> Text {
  if count == 1 { "1 {noun}" } else { "{count} {noun}s" }
}
