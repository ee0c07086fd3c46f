// Reads a drawn tree back as a user would, and checks it against where the processes really are.
import ./helpers { Place, expand, number, numbers_where, stack }

// What a reader can learn from a drawn tree.
pub data Reading {
  shown: Map<Text, List<Int>> = Map(),  // the processes that are listed at each stack's end
  stuck: Map<Text, Int> = Map(),        // how many of those are marked as stuck
  forks: Map<Text, List<Int>> = Map(),  // the processes on each line that others hang from
  hidden: List<(Text, Int)> = [],       // each hidden group's fork, and its size
}

fn depth_of(line: Str) -> Int { line.char_list().find_where(c => c is '├' | '└') else 0 }

// Reads a drawn tree whose labels are whole, and checks that each line's count is right.
pub fn read_picture(picture: Str) -> Reading {
  var reading = Reading {}, above = List<(Int, Text)>()
  lines = picture.lines()
  for at, line in lines {
    (count, some(rest)) = line.trim_start().cut(' ') else panic("expected a count")
    body = rest.cut_text("─ ").1 else rest.trim_start()
    above.retain(branch => branch.0 < depth_of(line))
    if body.starts_with("…") {
      sizes = read_sizes(body)
      expect sizes.sum() == number(count)
      for size in sizes { reading.hidden.push((frames_of(above), size)) }
      continue
    }

    (name, some(label)) = body.cut_text("  [") else panic("expected a label")
    processes = expand(label.cut(']').0)
    expect processes.size == number(count)

    above.push((depth_of(line), if name.starts_with("(") { "" } else { name.replace(" > ", " ") }))
    frames = frames_of(above)
    if at + 1 == lines.size or depth_of(lines[at + 1]) <= depth_of(line) {
      expect not reading.shown.has(frames)
      reading.shown[frames] = processes
      reading.stuck[frames] = match label.cut_text("  ← ").1 {
        none => 0
        some(mark) => if mark == "stuck" {
          processes.size
        } else {
          number(mark.trim_suffix(" stuck"))
        }
      }
    } else {
      expect not reading.forks.has(frames)
      reading.forks[frames] = processes
    }
  }

  reading
}

fn frames_of(branches: [(Int, Text)]) -> Text {
  branches.map(branch => branch.1).filter(each => not each.is_empty()).join(" ")
}

fn passes_through(place: Place, frames: Str) -> Bool {
  calls = stack(frames)
  stack(place.frames).first_items(calls.size) == calls
}

// Checks a drawn tree against where its processes really are. The groups that it shows have to be
// those with suspects in them, in the suspects' order, and then the largest, while there's room.
pub fn check_picture(picture: Str, places: [Place?], suspects: [List<Int>], max_groups: Int) {
  reading = read_picture(picture)
  for frames, processes in reading.forks {
    expect processes
      == numbers_where(places.size, p => places[p] is some(place) and passes_through(place, frames))
  }

  var shown = List<(Int, Int)>(), left_out = List<(Int, Int)>(), hidden = List<(Text, Int)>()
  for place in Place.all {
    there = numbers_where(places.size, p => places[p] == place)
    if there.is_empty() { continue }
    stuck = there.count(p => suspects.any(group => group.has(p)))
    turn = suspects.find_where(group => group.any(p => there.has(p))) else suspects.size
    if reading.shown.get(place.frames) is some(listed) {
      expect listed == there and reading.stuck[place.frames] == stuck
      shown.push((turn, -there.size))
    } else {
      forks = reading.forks.keys().filter(frames => passes_through(place, frames))
      nearest = forks.max_by(frames => frames.size) else panic("a group is left out with no trace")
      hidden.push((nearest, there.size))
      left_out.push((turn, -there.size))
    }
  }

  expect reading.hidden.sorted() == hidden.sorted()
  expect reading.shown.size == shown.size
  expect shown.size == min(max_groups, shown.size + hidden.size)
  expect shown.all(kept => left_out.all(other => kept <= other))
}

// Reads a line such as "… hidden: 1 group of 90, 3 groups of 16".
pub fn read_sizes(line: Str) -> List<Int> {
  var sizes = List<Int>()
  listed = line.cut_text("hidden: ").1 else panic("expected sizes")
  for run in listed.split_text(", ") {
    [groups, _, "of", size] = run.words().list() else panic("expected a count and a size")
    sizes.grow_by(Size(number(groups)), number(size))
  }

  sizes
}
