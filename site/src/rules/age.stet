// Time is counted in months from hatching, so it's negative in the egg.

pub const first_month = -30
pub const last_month = 144

pub type Month = Int where first_month <= it <= last_month

pub fn nearest_month(time: F64) -> Month { time.round().to_int_clamped(first_month, last_month) }

pub fn age_text(month: Int) -> Text {
  (years, months) = (month / 12, month % 12)
  if month < 0 { return "in the egg" }
  if years == 0 { return "{months} mo" }
  if months == 0 { "{years} yr" } else { "{years} yr {months} mo" }
}

expect age_text(-1) == "in the egg"
expect age_text(0) == "0 mo"
expect age_text(24) == "2 yr"
expect age_text(41) == "3 yr 5 mo"
