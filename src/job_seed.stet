// The seed that's printed with a plan, and that `--seed` reads, such as "4102-77-915/9705".
import ./preferences { Seed }

// There's a part for each wood. The total tells one rack from another, and is none if there was no
// rack, or it isn't to be checked.
pub data JobSeed { woods: List<Seed>, rack_total: Int? }

pub fn parse(text: Str) -> JobSeed? {
  (parts, ending) = text.cut('/')
  var seed = JobSeed { woods: [], rack_total: none }
  for part in parts.split('-') { seed.woods.push(try u32.of(try part.parse_digits(10))) }
  if ending is some(digits) { seed.rack_total = try digits.parse_digits(10) }
  seed
}

pub fn JobSeed.text(self) -> Text {
  parts = @woods.map(part => "{part}").join("-")
  if @rack_total is some(total) { "{parts}/{total}" } else { parts }
}
