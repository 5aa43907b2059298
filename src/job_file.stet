// Reads a job file. README.md describes the format.
must only panic explicitly

import unicode
import ./job { Blade, Grain, Job, Length, Piece, Shop, Wood, max_blade, max_count }
import ./syntax { Line, Mistake }

const default_keep = 300

// A grain-matched group whose `end` hasn't been read yet.
type OpenGroup { name: Text, line: Int, size: Size = 0 }

type Reader {
  blade: Blade? = none,
  keep: Length? = none,
  woods: Map<Text, Wood> = Map(),  // The keys come from unicode.name_key.
  current_key: Text = "",
  group: OpenGroup? = none,
}

pub fn parse(text: Str) -> Job {
  var reader = Reader {}
  for line in syntax.lines(text) {
    if line.entry() is some(entry) { reader.add_pieces(line, entry) } else { reader.obey(line) }
  }

  if reader.group is some(group) {
    fail Mistake { line: group.line, message: "this grain group has no \"end\"" }
  }

  blade = reader.blade
    else fail Mistake { line: none, message: "the saw blade's width is missing, as in \"blade 3\"" }

  var woods = List<Wood>()
  for _, wood in take reader.woods {
    if not wood.pieces.is_empty() { woods.push(wood) }
  }

  if woods.is_empty() {
    fail Mistake { line: none, message: "there are no pieces to cut" }
  }

  Job { shop: Shop { blade, keep: reader.keep else default_keep }, woods }
}

// Handles a line that begins with a keyword.
fn Reader.obey(edit self, line: Line) {
  if @group.take() is some(group) {
    if line.words is not ["end"] { fail line.mistake("expected a piece or \"end\"") }
    if group.size == 0 { fail line.mistake("the grain group has no pieces") }
    return
  }

  match line.words {
    ["blade", width] => {
      if @blade is not none { fail line.mistake("\"blade\" is given twice") }
      @blade = parse_blade(line, width)
    }
    ["keep", length] => {
      if @keep is not none { fail line.mistake("\"keep\" is given twice") }
      @keep = line.length(length)
    }
    ["wood", ..] => {
      name = line.name()
      @current_key = unicode.name_key(name)
      if not @woods.has(@current_key) { @woods[@current_key] = Wood { name } }
    }
    ["stock", _, ..] => {
      edit wood = @woods.get(@current_key) else fail line.lacks_wood()
      for word in line.words[1..] { _ = wood.stock.push_unique(line.length(word)) }
    }
    ["grain", ..] => @group = OpenGroup { name: line.name(), line: line.number }
    ["end"] => fail line.mistake("there's no grain group to end")
    else => fail line.mistake(
      "expected COUNT x MM LABEL, blade MM, keep MM, wood NAME, stock MM... or grain NAME"
    )
  }
}

fn Reader.add_pieces(edit self, line: Line, entry: syntax.Entry) {
  edit wood = @woods.get(@current_key) else fail line.lacks_wood()
  if wood.pieces.size + entry.count > max_count {
    fail line.mistake("one wood can have at most {max_count} pieces")
  }

  for _ in 0..entry.count {
    var piece = Piece { index: wood.pieces.size, label: entry.label, length: entry.length }
    if edit @group is some(group) {
      group.size += 1
      piece.grain = Grain { group: group.name, position: group.size }
    }

    wood.pieces.push(piece)
  }
}

fn parse_blade(line: Line, word: Str) -> Blade {
  if word.parse_digits(10) is some(number) and Blade.of(number) is some(blade) { return blade }
  fail line.mistake("expected whole millimeters from 0 to {max_blade} (round a fraction up)")
}
