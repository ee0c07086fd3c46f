// A plain model of what a report says of a job, for summary.tests. It shares no code with the
// program, so that one slip can't change both.
import ./fold
import ./helpers { Life, Place, number, numbers_where, stack }

pub data StillGroup { place: Place, members: List<Int> }

pub fn answers_of(life: Life<Place>) -> List<Place> { life.filter_map(place => place) }

pub fn movers(lives: [Life<Place>]) -> List<Int> {
  numbers_where(lives.size, p => Set.of(answers_of(lives[p])).size > 1)
}

// The groups that never moved, smallest first.
pub fn still_groups(lives: [Life<Place>]) -> List<StillGroup> {
  var groups = Place.all.map(place => StillGroup {
    place,
    members: numbers_where(lives.size, p => {
      answers = answers_of(lives[p])
      answers.size >= 2 and answers.all(answer => answer == place)
    }),
  })

  groups.retain(group => not group.members.is_empty())
  groups.sorted_by(group => (group.members.size, group.members[0]))
}

pub fn limit_of(lives: [Life<Place>]) -> Int {
  heard_twice = lives.count(life => answers_of(life).size >= 2)
  var limit = 1
  while (limit + 1) * (limit + 1) <= heard_twice { limit += 1 }
  limit
}

fn small_groups(lives: [Life<Place>]) -> List<StillGroup> {
  still_groups(lives).filter(group => group.members.size <= limit_of(lives))
}

fn is_often_missing(life: Life<Place>) -> Bool {
  life.count(place => place is none) >= life.size.ceil_div(2)
}

pub fn unusual_groups(lives: [Life<Place>]) -> List<StillGroup> {
  small_groups(lives).filter(group => group.members.any(p => not is_often_missing(lives[p])))
}

pub fn doubtful_groups(lives: [Life<Place>]) -> List<StillGroup> {
  small_groups(lives).filter(group => group.members.all(p => is_often_missing(lives[p])))
}

pub fn common_groups(lives: [Life<Place>]) -> List<StillGroup> {
  still_groups(lives)[small_groups(lives).size..].reversed()
}

// The processes that one pick is made from, and what's said of them.
data Candidates { members: List<Int>, state: Text }

fn Candidates.of_group(group: StillGroup, state: Str) -> Candidates {
  Candidates { members: group.members, state: "{state} in {last_calls(group.place)}" }
}

fn misses_last_two(life: Life<Place>) -> Bool { life is [.., none, none] }

fn last_calls(place: Place) -> Text { stack(place.frames).last_items(2).join(" > ") }

fn candidates_in_order(lives: [Life<Place>]) -> List<Candidates> {
  silent = numbers_where(lives.size, p => answers_of(lives[p]).is_empty())
  vanished = numbers_where(lives.size, p => misses_last_two(lives[p]) and not silent.has(p))
  moving = movers(lives).filter(p => not misses_last_two(lives[p]))
  common = common_groups(lives)

  var kinds = unusual_groups(lives).map(group => Candidates.of_group(group, "stuck"))
  if doubtful_groups(lives).first() is some(first) {
    kinds.push(Candidates.of_group(first, "possibly stuck"))
  }

  kinds.push(Candidates { members: silent, state: "missing from every sample" })
  kinds.push(Candidates { members: vanished, state: "missing from the last two samples" })
  if common.size >= 2 {
    kinds.push(Candidates.of_group(common[common.size - 1], "waiting"))
  }

  if common.size >= 1 { kinds.push(Candidates.of_group(common[0], "waiting")) }
  kinds + [Candidates { members: moving, state: "still moving" }]
}

pub fn pick_lines(lives: [Life<Place>]) -> List<Text> {
  last = lives[0].size - 1
  var lines = List<Text>(), picked = List<Int>()
  for kind in candidates_in_order(lives) {
    free = kind.members.filter(p => not picked.has(p))
    process = (free.first_where(p => lives[p][last] is not none) else free.first()) else continue
    company = if kind.members.size == 1 { "" } else { " (one of {kind.members.size})" }
    lines.push("  {process}: {kind.state}{company}")
    picked.push(process)
  }

  copy lines.first_items(5)
}

// The calls that are written for a stack, with "…" for the rest.
fn folded(frames: [Text], prefixes: [fold.Prefix]) -> List<Text> {
  var written = List<Text>(), is_inside = false
  for frame in frames {
    if is_inside { return written + ["…"] }
    written.push(frame)
    is_inside = prefixes.any(prefix => frame.first_bytes(prefix.size) == prefix)
  }

  written
}

fn calls_in(path: Str) -> List<Text> {
  if path.starts_with("(") { [] } else { stack(path.replace(" > ", " ")) }
}

const count_column = ascii_set(" 0123456789")

// Folds a printed tree by hand, changing nothing but the names on its lines.
pub fn folded_tree(lines: [Str], prefixes: [fold.Prefix]) -> List<Text> {
  var branches = List<(Int, List<Text>)>()
  lines.map(line => {
    (start, some(label)) = line.cut_text("  [") else return Text(line)
    name = start.cut_text("─ ").1 else start.trim_chars(count_column)
    stem = start.trim_suffix(name)
    branches.retain(branch => branch.0 < stem.char_count())
    depth = branches.sum(branch => branch.1.size)
    branches.push((stem.char_count(), calls_in(name)))

    whole = branches.flat_map(branch => branch.1)
    written = folded(whole, prefixes)
    if written == whole { return Text(line) }
    "{stem}{written.last_items(max(written.size - depth, 1)).join(" > ")}  [{label}"
  })
}

// Does the same for a line of a list, or a pick.
pub fn folded_finding(line: Str, lives: [Life<Place>], prefixes: [fold.Prefix]) -> Text {
  if line.cut_text("]  ") is (start, some(path)) {
    return "{start}]  {folded(calls_in(path), prefixes).join(" > ")}"
  }

  if not line.contains(" in ") { return line }
  place = answers_of(lives[number(line.trim().cut(':').0)])[0]
  written = folded(stack(place.frames), prefixes)
  ending = written.last_items(if written.has("…") { 3 } else { 2 })
  line.replace(" in {last_calls(place)}", " in {ending.join(" > ")}")
}
