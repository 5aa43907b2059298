// The seed that's printed with a plan, and that `--seed` reads, such as "4102-fit-915/9705".
import ./preferences { Seed }

// A number is for the plain packer, and `fit` for the one in fit.stet.
pub type WoodSeed = number(Seed) | fit

// There's a part for each wood. The total tells one rack from another, and is none if there was no
// rack, or it isn't to be checked.
pub data JobSeed { woods: List<WoodSeed>, rack_total: Int? }

pub fn parse(text: Str) -> JobSeed? {
  (parts, ending) = text.cut('/')
  var seed = JobSeed { woods: [], rack_total: none }
  for part in parts.split('-') { seed.woods.push(try parse_part(part)) }
  if ending is some(digits) { seed.rack_total = try digits.parse_digits(10) }
  seed
}

fn parse_part(text: Str) -> WoodSeed? {
  if text == "fit" { :fit } else { :number(try u32.of(try text.parse_digits(10))) }
}

pub fn JobSeed.text(self) -> Text {
  parts = @woods.map(part => match part {
    :number(number) => "{number}"
    :fit => "fit"
  })

  ending = if @rack_total is some(total) { "/{total}" } else { "" }
  "{parts.join("-")}{ending}"
}
