// Load classes: the bands of weights that lifts are counted in.
import ./lift { Weight }

// Each limit is the heaviest weight in its class. One more class has the weights above them all.
pub type Limits = List<Weight>
  where it.size > 0, "give at least one limit",
    every i in 1..it.size { it[i - 1] < it[i] }, "each limit must be above the one before it"

pub spec fn is_in_class(limits: [Weight], class: Int, weight: Weight) -> Bool {
  0 <= class <= limits.size
    and (class == 0 or limits[class - 1] < weight)
    and (class == limits.size or weight <= limits[class])
}

pub fn class_of(limits: Limits, weight: Weight) -> Size {
  // The weight is in this class's band, and in no other.
  claim result <= limits.size
  claim every class: Int { is_in_class(limits, class, weight) == (class == result) }

  limits.partition_point(limit => limit < weight)
}

// Names a class by its band, as in "over 2.5, up to 5".
pub fn label(limits: Limits, class: Size) -> Text {
  require class <= limits.size

  if class == 0 { return "up to {shown(limits[0])}" }
  over = "over {shown(limits[class - 1])}"
  if class == limits.size { over } else { "{over}, up to {shown(limits[class])}" }
}

fn shown(weight: Weight) -> Text { weight.text().without_trailing_zeros() }
