// The names that suspect logs are kept under.

pub fn name(number: Int) -> Text { "suspect-{number}.log" }

// Picks the kept logs out of a folder's names, lowest number first.
pub fn among(names: [Text]) -> List<Text> {
  names.filter_map(found => number_in(found)).sorted().map(number => name(number))
}

fn number_in(found: Str) -> Int? {
  number = try (try (try found.strip_prefix("suspect-")).strip_suffix(".log")).to_int()
  if number >= 1 and name(number) == found { number } else { none }
}

expect among(["counters", "log", "suspect-10.log", "suspect-2.log"])
  == ["suspect-2.log", "suspect-10.log"]

expect among([
  "suspect-0.log", "suspect-01.log", "suspect-x.log", "suspect-1.log.gz", ".suspect-1.log",
]).is_empty()
