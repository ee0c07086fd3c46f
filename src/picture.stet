// Draws a call tree as text, with a line for each branch.
import ./calls { CallTree, Stack }
import ./layout { Positive }
import ./outline { Outline }
import ./ranges { Ranges }

// How much of a tree to show.
pub data Room { groups: Positive, ranges: Positive }

type Canvas { suspects: Ranges, max_ranges: Positive, count_width: Size, text: Text = "" }

pub fn draw(tree: CallTree, suspects: Ranges, room: Room) -> Text {
  if tree.processes.is_empty() { return "" }

  count_width = "{tree.processes.count()}".size
  var canvas = Canvas { suspects, max_ranges: room.ranges, count_width }
  canvas.add(outline.shorten(tree, suspects, room.groups), "", "")
  canvas.text
}

// `stem` goes before this part's own line, and `indent` before the lines of those inside it.
fn Canvas.add(edit self, part: Outline, stem: Str, indent: Str) {
  description = match part {
    :group(frames, processes) => @branch(frames, "(no further call)", processes) + @mark(processes)
    :fork(frames, processes, _) => @branch(frames, "(all)", processes)
    :hidden(sizes) => hidden_groups(sizes)
  }

  count = "{part.process_count()}".pad_start(@count_width)
  @text.add("  {count}  {stem}{description}\n")

  :fork(_, _, parts) = part else return
  for at, inner in parts {
    if at < parts.size - 1 {
      @add(inner, "{indent}├─ ", "{indent}│  ")
    } else {
      @add(inner, "{indent}└─ ", "{indent}   ")
    }
  }
}

fn Canvas.branch(self, frames: Stack, if_no_frames: Str, processes: Ranges) -> Text {
  name = if frames.is_empty() { Text(if_no_frames) } else { path(frames) }
  "{name}  [{processes.label(@max_ranges)}]"
}

// A suspect may share its stack with processes that are only passing through.
fn Canvas.mark(self, group: Ranges) -> Text {
  stuck = group.intersection(@suspects).count()
  if stuck == 0 { "" } else if stuck == group.count() { "  ← stuck" } else { "  ← {stuck} stuck" }
}

pub fn path(frames: Stack) -> Text { frames.join(" > ") }

// Gives every size, as in "hidden: 1 group of 90, 3 groups of 16".
pub fn hidden_groups(sizes: [Int]) -> Text {
  descending = sizes.sorted().reversed()
  runs = descending.chunks_by(size => size).map(run => "{run.size.with_noun("group")} of {run[0]}")
  "… hidden: {runs.join(", ")}"
}
