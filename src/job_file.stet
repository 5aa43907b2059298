// Reads a job file. README.md describes the format.
must only panic explicitly

import ./job {
  Blade, Grain, Job, Label, Length, Piece, Shop, Trim, Wood, max_blade, max_count, max_length,
  max_trim, wood_key,
}
import ./syntax { Line, Mistake }

const default_keep = 300

// A grain-matched group whose `end` hasn't been read yet.
type OpenGroup { name: Text, line: Int, size: Size = 0 }

// A wood that's being read. Its own trim can't tell "trim 0" from no such line, and a second line
// is refused after either.
type Draft { wood: Wood, has_trim: Bool = false }

type Reader {
  blade: Blade? = none,
  keep: Length? = none,
  drafts: Map<Text, Draft> = Map(),  // The keys come from wood_key.
  current_key: Text = "",
  group: OpenGroup? = none,
}

spec fn Reader.is_valid(self) -> Bool {
  (every key, draft in @drafts {
    wood = draft.wood
    key == wood_key(wood.name) and wood.is_valid() and wood.stock.all_distinct(each => each)
  })
    and if @group is some(group) and group.size > 0 {
      @drafts.get(@current_key) is some(draft) and ends_with_group(draft.wood.pieces, group)
    }
}

spec fn ends_with_group(pieces: [Piece], group: OpenGroup) -> Bool {
  pieces.last() is some(piece)
    and piece.grain is some(grain)
    and grain.group == group.name
    and grain.position == group.size
}

pub fn parse(text: Str) -> Job {
  claim if succeeds { result.is_valid() }

  var reader = Reader {}
  for line in syntax.lines(text) {
    if line.entry() is some(entry) { reader.add_pieces(line, entry) } else { reader.obey(line) }
  }

  if reader.group is some(group) {
    fail Mistake { line: group.line, message: "this grain group has no \"end\"" }
  }

  blade = reader.blade
    else fail Mistake { line: none, message: "the saw blade's width is missing, as in \"blade 3\"" }

  woods = with_pieces(take reader.drafts)
  if woods.is_empty() {
    fail Mistake { line: none, message: "there are no pieces to cut" }
  }

  Job { shop: Shop { blade, keep: reader.keep else default_keep }, woods }
}

fn with_pieces(take drafts: Map<Text, Draft>) -> List<Wood> {
  proved require every key, draft in drafts {
    key == wood_key(draft.wood.name) and draft.wood.is_valid()
  }

  claim job.are_different(result) and every wood in result { wood.is_valid() }

  spec entries = drafts.entry_list()
  spec var seen = 0
  var woods = List<Wood>()
  for _, draft in take drafts {
    invariant every done in woods {
      every at in seen..entries.size { entries[at].key != wood_key(done.name) }
    }

    if not draft.wood.pieces.is_empty() { woods.push(take draft.wood) }
    spec seen += 1
  }

  woods
}

// Handles a line that begins with a keyword.
fn Reader.obey(edit self, line: Line) {
  proved require @is_valid()
  claim if succeeds { @is_valid() }

  if @group.take() is some(group) {
    if line.words is not ["end"] { fail line.mistake("expected a piece or \"end\"") }
    if group.size == 0 { fail line.mistake("the grain group has no pieces") }
    return
  }

  match line.words {
    ["blade", width] => {
      if @blade is not none { fail line.mistake("\"blade\" is given twice") }
      @blade = parse_blade(line, width)
    }
    ["keep", _] => {
      if @keep is not none { fail line.mistake("\"keep\" is given twice") }
      @keep = line.length(1)
    }
    ["wood", ..] => {
      name = line.name()
      @current_key = wood_key(name)
      if not @drafts.has(@current_key) { @drafts[@current_key] = Draft { wood: Wood { name } } }
    }
    ["stock", _, ..] => {
      edit draft = @drafts.get(@current_key) else fail line.lacks_wood()
      add_stock(edit draft.wood.stock, line)
    }
    ["trim", width] => {
      edit draft = @drafts.get(@current_key) else fail line.lacks_wood()
      if draft.has_trim {
        fail line.mistake("\"trim\" is given twice for {draft.wood.name}")
      }

      draft.has_trim = true
      draft.wood.trim = parse_trim(line, width)
    }
    ["grain", ..] => @group = OpenGroup { name: line.name(), line: line.number }
    ["end"] => fail line.mistake("there's no grain group to end")
    else => fail line.mistake(
      "expected COUNT x MM LABEL, blade MM, keep MM, wood NAME, stock MM..., trim MM or grain NAME"
    )
  }
}

fn add_stock(edit stock: List<Length>, line: Line) {
  proved require stock.all_distinct(each => each)
  claim if succeeds {
    stock.all_distinct(each => each) and stock.size <= max_length
  }

  for index in 1..line.words.size { _ = stock.push_unique(line.length(index)) }
  proof pigeonhole_in_range(stock, each => each, 1, max_length + 1)
}

fn Reader.add_pieces(edit self, line: Line, entry: syntax.Entry) {
  proved require @is_valid()
  claim if succeeds { @is_valid() }

  edit draft = @drafts.get(@current_key) else fail line.lacks_wood()
  edit wood = draft.wood
  if wood.pieces.size + entry.count > max_count {
    fail line.mistake("one wood can have at most {max_count} pieces")
  }

  label = parse_label(line, entry.label)
  spec before = wood.pieces.size
  for added in 0..entry.count {
    invariant wood.pieces.size == before + added and job.are_numbered(wood.pieces)
    invariant if @group is some(group) and group.size > 0 { ends_with_group(wood.pieces, group) }

    var piece = Piece { index: wood.pieces.size, label, length: entry.length }
    if edit @group is some(group) {
      group.size += 1
      piece.grain = Grain { group: group.name, position: group.size }
    }

    wood.pieces.push(piece)
  }
}

fn parse_blade(line: Line, word: Str) -> Blade {
  if word.parse_digits(10) is some(number) and Blade.of(number) is some(blade) { return blade }
  fail line.mistake("expected whole millimeters from 0 to {max_blade} (round a fraction up)")
}

fn parse_trim(line: Line, word: Str) -> Trim {
  if word.parse_digits(10) is some(number) and Trim.of(number) is some(trim) { return trim }
  fail line.mistake("expected whole millimeters from 0 to {max_trim}, but found \"{word}\"")
}

fn parse_label(line: Line, text: Str) -> Label {
  if Label.of(text) is some(label) { return label }
  advice = "give one length in whole millimeters, or reword the label"
  fail line.mistake("\"{text}\" begins like part of a size, so {advice}")
}
