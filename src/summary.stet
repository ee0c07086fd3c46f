// Words what a run found.
import ./calls { Group }
import ./diagnosis { Diagnosis }
import ./fold
import ./picks { Pick }
import ./picture
import ./ranges { Ranges }
import ./sample { Sample }
import ./simulation { Outcome, Plan }
import ./style { Style }

// Draws the last sample, or all of them, and follows that with the findings.
pub fn write(plan: Plan, outcome: Outcome, style: Style) -> Text {
  found = diagnosis.diagnose(outcome)
  var sections: List<Text> = [overview(plan, outcome, style)]
  for index, sample in outcome.samples {
    if style.draws_every_sample or index == outcome.samples.size - 1 {
      sections.push(sample_section(style.first_sample + index, sample, found.suspects(), style))
    }
  }

  sections.push(movement(plan, outcome))
  sections.push(unusual_section(outcome, found, style))
  if not found.doubtful.is_empty() {
    heading = "Possibly stuck, but missing from at least half of the samples:"
    sections.push("{heading}\n{group_lines(found.doubtful, style)}")
  }

  if not found.common.is_empty() {
    sections.push("Never moved, but too common to be unusual:\n{group_lines(found.common, style)}")
  }

  chosen = picks.choose(found, outcome)
  if not chosen.is_empty() { sections.push(picks_section(chosen, style)) }
  sections.join("\n")
}

fn processes(count: Int) -> Text { count.with_noun("process", "processes") }

fn overview(plan: Plan, outcome: Outcome, style: Style) -> Text {
  job = processes(plan.layout.process_count)
  collectors = plan.layout.collector_count().with_noun("collector")
  var text = "Took {plan.sample_count.with_noun("sample")} of {job} through {collectors}, "
    + "in {outcome.elapsed} of simulated time.\n"

  if outcome.dropped > 0 {
    sent = outcome.sent.with_noun("message")
    text.add("The network lost {outcome.dropped.with_commas()} of {sent}.\n")
  }

  if not outcome.lost.is_empty() {
    lost = outcome.lost.count().with_noun("collector")
    text.add(
      "Adopted the children of {lost} that stopped answering  [{outcome.lost.label(style.ranges)}]\n"
    )
  }

  text
}

fn sample_section(number: Int, sample: Sample, suspects: [Ranges], style: Style) -> Text {
  reported = sample.tree.processes.count().with_commas()
  missing = "{sample.missing.count().with_commas()} missing"
  label = if sample.missing.is_empty() { "" } else { "  [{sample.missing.label(style.ranges)}]" }
  "Sample {number}: {reported} reported, {missing}{label}\n"
    + picture.draw(sample.tree, suspects, style)
}

fn movement(plan: Plan, outcome: Outcome) -> Text {
  moved = outcome.moved.count()
  still = outcome.still.processes.count()
  unknown = plan.layout.process_count - moved - still
  rest = if unknown == 0 { "" } else { ", {unknown.with_commas()} not heard from twice" }
  "Across the samples: {moved.with_commas()} moved, {still.with_commas()} never moved{rest}.\n"
}

fn unusual_section(outcome: Outcome, found: Diagnosis, style: Style) -> Text {
  limit = diagnosis.unusual_limit(outcome)
  heading = "Unusual groups that never moved (of up to {processes(limit)}):"
  if found.unusual.is_empty() {
    "{heading} none\n"
  } else {
    "{heading}\n{group_lines(found.unusual, style)}"
  }
}

fn group_lines(groups: [Group], style: Style) -> Text {
  shown = groups.first_items(style.groups)
  var text = ""
  for group in shown {
    size = processes(group.processes.count())
    path = fold.excerpt(group.stack, style.folds).text()
    text.add("  {size}  [{group.processes.label(style.ranges)}]  {path}\n")
  }

  hidden = groups[shown.size..].map(group => group.processes.count())
  if not hidden.is_empty() { text.add("  {picture.hidden_groups(hidden)}\n") }
  text
}

fn picks_section(chosen: [Pick], style: Style) -> Text {
  var text = "Processes to debug:\n"
  for pick in chosen {
    state = match pick.reason {
      :stuck(group) => "stuck in {innermost(group, style)}"
      :possibly_stuck(group) => "possibly stuck in {innermost(group, style)}"
      :always_missing(_) => "missing from every sample"
      :vanished(_) => "missing from the last two samples"
      :waiting(group) => "waiting in {innermost(group, style)}"
      :moving(_) => "still moving"
    }

    count = pick.reason.processes().count()
    company = if count == 1 { "" } else { " (one of {count.with_commas()})" }
    text.add("  {pick.process}: {state}{company}\n")
  }

  text
}

// The last call alone is often a system call that many stacks share, so this gives two.
fn innermost(group: Group, style: Style) -> Text {
  fold.excerpt(group.stack, style.folds).last_calls(2).text()
}
