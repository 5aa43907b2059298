// Jobs that several modules' tests share.
import ./job { Length }
import ./job_file
import ./problem { Problem }

// Reads the lines of one wood, for a 3 mm blade and the default keep length of 300 mm.
pub fn problem_of(lines: Str, leftovers: [Length] = []) -> Problem {
  order = job_file.parse("blade 3\nwood Oak\n{lines}")
  Problem.new(order.shop, order.woods[0], leftovers)
}
