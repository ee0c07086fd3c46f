// Draws a call tree as text, with a line for each branch.
import ./calls { CallTree, Stack }
import ./fold
import ./outline { Outline }
import ./ranges { Ranges }
import ./style { Style }

type Canvas { suspects: Ranges, style: Style, count_width: Size, text: Text = "" }

// `suspects` has the processes of each unusual group, in the order of their list.
pub fn draw(tree: CallTree, suspects: [Ranges], style: Style) -> Text {
  if tree.processes.is_empty() { return "" }

  count_width = "{tree.processes.count()}".size
  var canvas = Canvas { suspects: ranges.union_of(suspects), style, count_width }
  canvas.add(outline.shorten(tree, suspects, style.groups), [], "", "")
  canvas.text
}

// `above` is the calls that lead to the fork that this part hangs from. `stem` goes before its own
// line, and `indent` before the lines of those inside it.
fn Canvas.add(edit self, part: Outline, above: Stack, stem: Str, indent: Str) {
  description = match part {
    :group(frames, processes) =>
      @branch(above, frames, "(no further call)", processes) + @mark(processes)
    :fork(frames, processes, _) => @branch(above, frames, "(all)", processes)
    :hidden(sizes) => hidden_groups(sizes)
  }

  count = "{part.process_count()}".pad_start(@count_width)
  @text.add("  {count}  {stem}{description}\n")

  :fork(frames, _, parts) = part else return
  stack = above + frames
  for at, inner in parts {
    if at < parts.size - 1 {
      @add(inner, stack, "{indent}├─ ", "{indent}│  ")
    } else {
      @add(inner, stack, "{indent}└─ ", "{indent}   ")
    }
  }
}

// A branch inside a folded call loses its name but keeps its line, which gives its group's size.
fn Canvas.branch(self, above: Stack, frames: Stack, if_no_frames: Str, processes: Ranges) -> Text {
  stack = above + frames
  shown = fold.excerpt(stack, @style.folds).below(above.size)
  name = if shown.is_empty() { Text(if_no_frames) } else { shown.text() }
  "{name}  [{processes.label(@style.ranges)}]"
}

// A suspect may share its stack with processes that are only passing through.
fn Canvas.mark(self, group: Ranges) -> Text {
  stuck = group.intersection(@suspects).count()
  if stuck == 0 { "" } else if stuck == group.count() { "  ← stuck" } else { "  ← {stuck} stuck" }
}

// Gives every size, as in "hidden: 1 group of 90, 3 groups of 16".
pub fn hidden_groups(sizes: [Int]) -> Text {
  descending = sizes.sorted().reversed()
  runs = descending.chunks_by(size => size).map(run => "{run.size.with_noun("group")} of {run[0]}")
  "… hidden: {runs.join(", ")}"
}
