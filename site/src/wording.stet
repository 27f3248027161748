// Puts the rules' figures into words.

pub fn watts(milliwatts: Int) -> Text { "{tenths((milliwatts + 50).floor_div(100))} W" }

// This rounds down, so that a line just under its limit never reads as if it had reached it.
pub fn degrees(millidegrees: Int) -> Text { "{tenths(millidegrees.floor_div(100))}°" }

fn tenths(count: Int) -> Text {
  sign = if count < 0 { "−" } else { "" }
  "{sign}{(count.abs() / 10).with_commas()}.{count.abs() % 10}"
}

expect watts(9_450) == "9.5 W"
expect degrees(4_999) == "4.9°"
expect degrees(-1) == "−0.1°"
