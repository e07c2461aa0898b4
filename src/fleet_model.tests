// Long random histories of the fleet, run through the whole program and through a plain model of
// SPEC.md and NOTES.md. Unlike the short ones in model.tests, they have holds, changes of axes,
// changes to calflow.csv, blocks, acceptances and ceilings.
import io
import random { Rng }
import unix { FakeProcess }
import server/scenarios { read_file, run_command, write_file }
import ./helpers { Member, in_folder, open_editor, review_rows, set_mode }
import ./users { set_owner, with_owners }

with scenarios, Process = FakeProcess {}

data Place { speed: Int, load: Int }
data Shape { speeds: List<Int>, loads: List<Int> }

const shapes: List<Shape> = [
  Shape { speeds: [1000, 2000, 3000], loads: [20, 80] },
  Shape { speeds: [1000, 2000, 3000], loads: [80, 20] },
  Shape { speeds: [1000, 1500, 2000], loads: [20, 80] },
  Shape { speeds: [3000, 2000], loads: [20, 50, 80] },
  Shape { speeds: [2000, 3000, 4000], loads: [20, 80] },
  Shape { speeds: [1000, 2000, 3000], loads: [80, 110] },
]

// Whether the breakpoint is in another row or column of an axis that has lost one and gained one.
fn has_shifted(breakpoint: Int, was: [Int], now: [Int]) -> Bool {
  shared = was.count(other => now.has(other))
  shared < was.size and shared < now.size and was.find(breakpoint) != now.find(breakpoint)
}

fn Shape.places(self) -> List<Place> {
  @loads.flat_map(load => @speeds.map(speed => Place { speed, load }))
}

// `text` is how the command line gives it.
data Reach { text: Text, low: Int, high: Int }
data Area { speeds: Reach, loads: Reach }

fn Area.has(self, place: Place) -> Bool {
  @speeds.low <= place.speed <= @speeds.high and @loads.low <= place.load <= @loads.high
}

// Two neighbors and their numbers.
data Pair { here: Place, from: Int, there: Place, to: Int }

fn Pair.is_one_of(self, pairs: [Pair]) -> Bool {
  pairs.any(pair => {
    cells = [(pair.here, pair.from), (pair.there, pair.to)]
    cells.has((@here, @from)) and cells.has((@there, @to))
  })
}

fn Place.words(self) -> Text { "speed {@speed} and load {@load}" }

data Listed { member: Member, parent: Member? = none, limit: Int? = none }

fn base(member: Member, limit: Int) -> Listed { Listed { member, limit } }

fn variant(member: Member, parent: Member, limit: Int? = none) -> Listed {
  Listed { member, parent, limit }
}

// Parents come first here. manifest.tests has the other orders.
const listings: List<List<Listed>> = [
  [base(:base, 50), variant(:sport, :base), variant(:eco, :base), variant(:track, :sport)],
  [base(:base, 50), variant(:eco, :base, 3), variant(:sport, :eco), variant(:track, :sport)],
  [base(:base, 49), variant(:eco, :base), base(:track, 51), variant(:sport, :track)],
  [base(:base, 50), variant(:track, :base)],
  [base(:eco, 50), variant(:base, :eco), variant(:sport, :base)],
]

type Condition = usual | open | read_only | foreign | missing

// `base` is none unless the cell is an override. `replaced` has what the watcher overwrote.
// `is_undecided` marks an override at a new breakpoint, until `keep` or `inherit`.
data SeenCell {
  number: Int,
  base: Int? = none,
  replaced: List<Int> = [],
  is_undecided: Bool = false,
}

// `numbers` is what the file holds, and `seen` is what calflow should remember.
data ModelTable {
  shape: Shape,
  numbers: Map<Place, Int>,
  seen: Map<Place, SeenCell> = Map(),
  seen_shape: Shape? = none,
  accepted: List<Pair> = [],
  condition: Condition = :usual,
  ceiling: Int? = none,
}

data Model {
  tables: List<ModelTable>,
  listing: List<Listed>,
  review: List<Text> = [],
  left_off: List<Text> = [],
  has_ceiling_column: Bool = false,
  history: List<List<ModelTable>> = [],  // the tables as each run left them
}

fn Model.new() -> Model {
  var numbers = Map<Place, Int>()
  for at, place in shapes[0].places() { numbers[place] = at + 1 }
  tables = Member.all.map(_ => ModelTable { shape: shapes[0], numbers })
  var model = Model { tables, listing: listings[0] }
  model.pass()
  model
}

fn ModelTable.number(self, place: Place) -> Int {
  @numbers.get(place) else panic("it's on the axes")
}

fn ModelTable.text(self) -> Text {
  var text = "load/rpm,{@shape.speeds.map(speed => "{speed}").join(",")}\n"
  for load in @shape.loads {
    cells = @shape.speeds.map(speed => "{@number(Place { speed, load })}")
    text.add("{load},{cells.join(",")}\n")
  }

  text
}

fn ModelTable.lines_up_with(self, above: ModelTable) -> Bool {
  @condition != :missing and above.condition != :missing and @shape == above.shape
}

fn ModelTable.would_inherit(self, above: ModelTable, place: Place) -> Int {
  min(above.number(place), @ceiling else Int.max_value())
}

// Returns what's remembered of each cell that the file has. A new one is an override unless it has
// the parent's number or the one that it would inherit.
fn ModelTable.cells(self, above: ModelTable) -> Map<Place, SeenCell> {
  Map.of(@shape.places(), place => {
    (number, inherited) = (@number(place), @would_inherit(above, place))
    fresh = if number == above.number(place) or number == inherited {
      SeenCell { number }
    } else {
      SeenCell { number, base: inherited, is_undecided: @seen_shape is not none }
    }

    known = @seen.get(place) else return (place, fresh)
    was = @seen_shape else panic("it has been seen")
    is_new = has_shifted(place.speed, was.speeds, @shape.speeds)
      or has_shifted(place.load, was.loads, @shape.loads)
    is_same_override = known.base is not none and known.number == number
    (place, if is_new and not is_same_override { fresh } else { known })
  })
}

fn ModelTable.remember(edit self, take cells: Map<Place, SeenCell>) {
  @seen = cells
  @seen_shape = @shape
}

fn ModelTable.end_acceptances(edit self) {
  if @condition is :open | :missing { return }
  pairs = @pairs()
  @accepted.retain(pair => pair.is_one_of(pairs))
}

// A row that has a minus sign in its text is quoted.
fn as_printed(row: Str) -> Text {
  if row.contains("-") { row.split(',').map(cell => "\"{cell}\"").join(",") } else { row }
}

fn Model.pass(edit self) {
  for entry in @listing { @tables[Int(entry.member)].end_acceptances() }
  for entry in @listing {
    above = @tables[Int(entry.parent else continue)]
    edit own = @tables[Int(entry.member)]
    if own.lines_up_with(above) and (own.condition != :open or own.seen_shape is none) {
      own.remember(own.cells(above))
    }
  }

  @review.clear()
  @left_off.clear()
  for entry in @listing {
    var rows = List<Text>()
    if @tables[Int(entry.member)].condition == :missing {
      rows.push("held,,,it can't be read: no such file or folder")
    } else {
      if entry.parent is some(parent) {
        above = @tables[Int(parent)]
        rows = @tables[Int(entry.member)].follow(above, parent.file)
      }

      @tables[Int(entry.member)].end_acceptances()
      limit = @limit(entry.member)
      for pair in @steps(entry.member) {
        detail = "from {pair.from} to {pair.to} at {pair.there.words()} is more than {limit}"
        columns = "{pair.here.speed},{pair.here.load},{detail}"
        if @accepted_in(entry.member, pair) is some(nearest) {
          @left_off.push(as_printed("{entry.member.file},accepted in {nearest.file},{columns}"))
        } else {
          rows.push("abrupt step,{columns}")
        }
      }

      rows.append(@tables[Int(entry.member)].over_ceiling())
    }

    for row in rows { @review.push("{entry.member.file},{row}") }
  }
}

// Returns the table's new overrides and moved bases, and why it's held.
fn ModelTable.follow(edit self, above: ModelTable, parent: Str) -> List<Text> {
  if above.condition == :missing { return ["held,,,its parent {parent} can't be read"] }
  if above.shape != @shape { return ["held,,,its axes differ from those of {parent}"] }

  var cells = @cells(above), numbers = Map<Place, Int>(), rows = List<Text>()
  for place in @shape.places() {
    edit cell = cells.get(place) else panic("it's on the axes")
    (number, now) = (@number(place), @would_inherit(above, place))
    if number != cell.number and cell.base is none {
      is_put_back = cell.replaced.last_items(16).has(number)
      if is_put_back and number == now {
        cell = SeenCell { number, replaced: cell.replaced + [cell.number] }
        if @condition != :open { @seen[place] = cell }  // An undo counts even if the table is held.
      } else {
        cell.base = if is_put_back { number } else { cell.number }
      }
    }

    cell.number = if cell.base is none { now } else { number }
    if cell.number != number { cell.replaced.push(number) }
    numbers[place] = cell.number
    if cell.is_undecided {
      detail = "kept {number} at a new breakpoint where the base has {now}"
      rows.push("new override,{place.speed},{place.load},{detail}")
    } else if cell.base is some(was) and was != now {
      detail = "kept {number} while the base went from {was} to {now}"
      rows.push("base moved,{place.speed},{place.load},{detail}")
    }
  }

  if numbers != @numbers and @condition == :foreign {
    rows.push("held,,,its update waits because it belongs to another user")
    for place, cell in cells {
      if cell.base is not none { @seen[place] = cell }  // Its edits still count.
    }
  } else if numbers != @numbers and @condition != :usual {
    until = if @condition == :open { "another program closes it" } else { "it's writable" }
    rows.push("held,,,its update waits until {until}")
  } else if @condition != :open {
    @numbers = numbers
    @remember(cells)
  }

  rows
}

fn ModelTable.over_ceiling(self) -> List<Text> {
  ceiling = @ceiling else return []
  var rows = List<Text>()
  for place in @shape.places() {
    detail = "{@number(place)} is more than {ceiling}"
    if @number(place) > ceiling {
      rows.push("over ceiling,{place.speed},{place.load},{detail}")
    }
  }

  rows
}

fn ModelTable.pairs(self) -> List<Pair> {
  places = @shape.places()
  width = @shape.speeds.size
  var pairs = List<(Place, Place)>()
  for at in 1..places.size {
    if at % width != 0 { pairs.push((places[at - 1], places[at])) }
  }

  for at in width..places.size { pairs.push((places[at - width], places[at])) }

  pairs.map(((here, there)) => Pair { here, from: @number(here), there, to: @number(there) })
}

fn Model.steps(self, member: Member) -> List<Pair> {
  @tables[Int(member)].pairs().filter(pair => (pair.from - pair.to).abs() > @limit(member))
}

fn Model.accepted_in(self, member: Member, pair: Pair) -> Member? {
  own = @tables[Int(member)]
  if own.condition == :missing or not pair.is_one_of(own.pairs()) { return none }
  if pair.is_one_of(own.accepted) { return member }
  parent = try @entry(member)?.parent
  if @limit(member) < @limit(parent) { none } else { @accepted_in(parent, pair) }
}

fn Model.entry(self, member: Member) -> Listed? {
  @listing.first_where(entry => entry.member == member)
}

fn Model.limit(self, member: Member) -> Int {
  entry = @entry(member) else panic("it's listed")
  entry.limit else @limit(entry.parent else panic("a base has a limit"))
}

// Returns what `keep` or `inherit` prints, which is nothing if it's refused.
fn Model.decide(edit self, command: Str, member: Member, area: Area) -> List<Text> {
  parent = @entry(member)?.parent else return []
  above = @tables[Int(parent)]
  edit own = @tables[Int(member)]
  if not own.lines_up_with(above) or own.seen_shape != own.shape { return [] }
  if own.seen.any((at, cell) => cell.number != own.number(at)) { return [] }

  var lines = List<Text>()
  for place in own.shape.places() {
    if not area.has(place) or own.seen.get(place)?.base is none { continue }
    (number, now) = (own.number(place), own.would_inherit(above, place))
    cell = "{number} at {place.words()}"
    if command == "keep" {
      own.seen[place] = SeenCell { number, base: now }
      lines.push("{member.file} keeps {cell}, where {parent.file} has {above.number(place)}")
    } else {
      own.seen[place] = SeenCell { number }
      lines.push("{member.file} gives up {cell}, and inherits {now} from {parent.file}")
    }
  }

  lines
}

// The same for `accept` and `reopen`.
fn Model.decide_steps(edit self, command: Str, member: Member, area: Area) -> List<Text> {
  own = @tables[Int(member)]
  if @entry(member) is none or own.condition is :open | :missing { return [] }
  candidates = if command == "accept" {
    @steps(member).filter(pair => @accepted_in(member, pair) is none)
  } else {
    own.pairs().filter(pair => pair.is_one_of(own.accepted))
  }

  chosen = candidates.filter(pair => area.has(pair.here) or area.has(pair.there))
  @tables[Int(member)].accepted = if command == "accept" {
    own.accepted + chosen
  } else {
    own.accepted.filter(pair => not pair.is_one_of(chosen))
  }

  chosen.map(pair => {
    ends = "from {pair.from} at {pair.here.words()} to {pair.to} at {pair.there.words()}"
    "{member.file} {command}s the step {ends}"
  })
}

fn Model.summary(self) -> Text {
  if @review.is_empty() { return "nothing to review" }
  "{@review.size} item{if @review.size > 1 { "s" } else { "" }} to review in calflow-review.csv"
}

fn Model.exit_code(self) -> Int {
  if @review.any(row => row.contains(",held,")) { 3 } else { 0 }
}

// Runs the program with each table in its condition, and expects it to end up as the model has.
fn Model.expect_same_after(self, command: Str, lines: [Text], exit_code: Int) {
  var editors = List<io.File>()
  for member in Member.all {
    match @tables[Int(member)].condition {
      :usual => {}
      :open => editors.push(open_editor(member))
      :read_only => set_mode(member.file, 0o444)
      :foreign => set_owner(member, :bob)
      :missing => in_folder(folder => folder.rename(member.file, member.name))
    }
  }

  result = run_command(command)
  expect result.exit_code == exit_code
  expect result.stdout == lines.map(line => "{line}\n").join("")
  editors.clear()
  expect review_rows() == @review
  for member in Member.all {
    own = @tables[Int(member)]
    if own.condition == :missing {
      in_folder(folder => folder.rename_new(member.name, member.file))
    }

    if own.condition == :read_only { set_mode(member.file, 0o644) }
    if own.condition == :foreign { set_owner(member, :ann) }
    expect read_file(member.path()) == own.text()
  }
}

fn pick<T: Copy>(edit rng: Rng, choices: [T]) -> T { choices[rng.below(choices.size)] }

fn pick_reach(edit rng: Rng, axis: [Int]) -> Reach {
  first = pick(edit rng, axis)
  last = pick(edit rng, axis) + pick(edit rng, [-1, 0, 1])
  match rng.below(3) {
    0 => Reach { text: "{first}", low: first, high: first }
    1 => Reach { text: "{first}..{last}", low: min(first, last), high: max(first, last) }
    else => Reach { text: "all", low: Int.min_value(), high: Int.max_value() }
  }
}

fn Model.save(self, member: Member) { write_file(member.path(), @tables[Int(member)].text()) }

fn or_empty(number: Int?) -> Text { number.map(known => "{known}") else "" }

fn Model.save_listing(self) {
  var text = "table,parent,max_step"
  if @has_ceiling_column { text.add(",ceiling") }
  for entry in @listing {
    text.add("\n{entry.member.file},{entry.parent?.file else ""},{or_empty(entry.limit)}")
    if @has_ceiling_column { text.add(",{or_empty(@tables[Int(entry.member)].ceiling)}") }
  }

  write_file("cal/calflow.csv", "{text}\n")
}

// The ceilings are below, at and between the numbers that are typed in.
fn Model.change_a_ceiling(edit self, edit rng: Rng) {
  ceilings: List<Int?> = [none, none, -1, 2, 3, 30, 52]
  @tables[Int(pick(edit rng, Member.all))].ceiling = pick(edit rng, ceilings)
  @has_ceiling_column = true
  @save_listing()
}

// New cells get the parent's values where it has them, as NOTES.md advises. With `only_headings`, a
// table of the right size keeps each number in its row and column instead.
fn Model.reshape(edit self, member: Member, shape: Shape, only_headings: Bool) {
  above = @tables[Int(@entry(member)?.parent else member)]
  edit own = @tables[Int(member)]
  if only_headings and own.shape.speeds.size == shape.speeds.size {
    numbers = own.shape.places().map(place => own.number(place))
    for at, place in shape.places() { own.numbers[place] = numbers[at] }
  }

  own.numbers = Map.of(shape.places(), place => {
    (place, own.numbers.get(place) else above.numbers.get(place) else 1)
  })

  own.shape = shape
  @save(member)
}

// Puts most of the tables back as a recent run left them, as version control would.
fn Model.check_out(edit self, edit rng: Rng) {
  if @history.is_empty() { return }
  earlier = pick(edit rng, @history.last_items(4))
  for member in Member.all {
    if rng.below(6) == 0 { continue }
    edit own = @tables[Int(member)]
    (own.shape, own.numbers) = (earlier[Int(member)].shape, earlier[Int(member)].numbers)
    @save(member)
  }
}

fn Model.change_something(edit self, edit rng: Rng) {
  member = pick(edit rng, Member.all)
  only_headings = rng.below(2) == 0
  match rng.below(18) {
    0 => {
      @listing = pick(edit rng, listings)
      @save_listing()
    }
    1 => @reshape(member, pick(edit rng, shapes), only_headings)
    2 | 3 => {
      // Most of the tables catch up with this one's axes.
      shape = @tables[Int(member)].shape
      for other in Member.all {
        if rng.below(6) > 0 { @reshape(other, shape, only_headings) }
      }
    }
    4 | 5 => @tables[Int(member)].condition = pick(edit rng, Condition.all)
    6 | 7 => for edit own in @tables { own.condition = :usual }
    8 | 9 => @check_out(edit rng)
    else => {
      // With so few values, edits often match the parent or undo each other. 52 makes a step.
      edit own = @tables[Int(member)]
      own.numbers[pick(edit rng, own.shape.places())] = pick(edit rng, [1, 2, 3, 52])
      @save(member)
    }
  }
}

fn Model.run_something(edit self, edit rng: Rng) {
  @pass()
  @history.push(@tables)
  command =
    pick(edit rng, ["sync", "accepted", "keep", "inherit", "inherit", "accept", "accept", "reopen"])
  if command is "sync" | "accepted" {
    header: List<Text> = ["table,kind,speed,load,detail"]
    lines: List<Text> = if command == "sync" { [@summary()] } else { header + @left_off }
    return @expect_same_after("{command} cal", lines, @exit_code())
  }

  member = pick(edit rng, Member.all)
  shape = @tables[Int(member)].shape
  area = Area {
    speeds: pick_reach(edit rng, shape.speeds),
    loads: pick_reach(edit rng, shape.loads),
  }

  lines = if command is "keep" | "inherit" {
    @decide(command, member, area)
  } else {
    @decide_steps(command, member, area)
  }

  command_line = "{command} cal {member.file} {area.speeds.text} {area.loads.text}"
  if lines.is_empty() { return @expect_same_after(command_line, [], 1) }
  @pass()
  @expect_same_after(command_line, lines + [@summary()], @exit_code())
}

test "a long history of edits, holds, axes and manifests matches a plain model" (seed: u32) {
  set_time_limit(120s)
  with_owners(:ann, :ann, () => {
    var model = Model.new(), rng = random.new(seed)
    for _ in 0..80 {
      for _ in 0..rng.below(5) { model.change_something(edit rng) }
      model.run_something(edit rng)
    }
  })
}

test "a long history with ceilings matches the model too" (seed: u32) {
  set_time_limit(120s)
  with_owners(:ann, :ann, () => {
    var model = Model.new(), rng = random.new(seed)
    for _ in 0..80 {
      if rng.below(3) == 0 { model.change_a_ceiling(edit rng) }
      for _ in 0..rng.below(5) { model.change_something(edit rng) }
      model.run_something(edit rng)
    }
  })
}
