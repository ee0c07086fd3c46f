// These tests compare the printed text with what model.tests says of the job itself.
import random
import ./crowds { Crowd, Crowds, Habit, lives_of, max_samples }
import ./drawn_tree { check_picture, read_sizes }
import ./helpers { Life, Place, UpToFour, expand, frozen, numbers_where, plain_style }
import ./layout { Layout }
import ./network { Conditions }
import ./model {
  StillGroup, answers_of, common_groups, doubtful_groups, folded_finding, folded_tree, limit_of,
  movers, pick_lines, still_groups, unusual_groups,
}

// Returns the paragraphs that are printed for a job, after the overview. No label is cut short.
fn printed(
  lives: [Life<Place>],
  max_groups: UpToFour,
  draws_every_sample: Bool,
  folds: List<fold.Prefix> = [],
) -> List<Text> {
  plan = Plan { layout: Layout.new(lives.size, 4), sample_count: lives[0].size }
  outcome = simulation.run(plan, random.new(1), (process, sample) => {
    frozen((try lives[process][sample - 1]).frames)
  })

  style = Style { ..plain_style(max_groups, lives.size), folds, draws_every_sample }
  text = write(plan, outcome, style)
  text.split_text("\n\n").map(section => Text(section.trim_end())).split_off(1)
}

fn check_sample(section: Str, lives: [Life<Place>], index: Int, max_groups: Int) {
  (heading, drawing) = section.cut('\n')
  (counts, label) = heading.cut_text("  [")
  missing = numbers_where(lives.size, p => lives[p][index] is none)
  expect counts
    == "Sample {index + 1}: {lives.size - missing.size} reported, {missing.size} missing"
  expect expand((label else "").trim_suffix("]")) == missing

  suspects = unusual_groups(lives).map(group => group.members)
  check_picture(drawing else "", lives.map(life => life[index]), suspects, max_groups)
}

// Checks that the lines give the first groups in full, and the size of each of the others.
fn check_list(lines: [Str], groups: [StillGroup], max_groups: Size) {
  shown = groups.first_items(max_groups)
  for at, group in shown {
    (size, some(rest)) = lines[at].cut_text("  [") else panic("expected a label")
    (label, some(frames)) = rest.cut(']') else panic("expected a stack")
    expect size == "  {group.members.size.with_noun("process", "processes")}"
    expect expand(label) == group.members
    expect frames.trim() == group.place.frames.replace(" ", " > ")
  }

  hidden = lines[shown.size..].flat_map(line => read_sizes(line))
  expect hidden.sorted() == groups[shown.size..].map(group => group.members.size).sorted()
}

// Checks all that's printed after the samples.
fn check_findings(lives: [Life<Place>], max_groups: UpToFour) {
  var sections = printed(lives, max_groups, false).split_off(1)
  still = still_groups(lives).sum(group => group.members.size)
  unknown = lives.count(life => answers_of(life).size < 2)
  rest = if unknown == 0 { "" } else { ", {unknown} not heard from twice" }
  expect sections.remove(0)
    == "Across the samples: {movers(lives).size} moved, {still} never moved{rest}."

  unusual = sections.remove(0)
  limit = limit_of(lives)
  heading = "Unusual groups that never moved (of up to {limit.with_noun("process", "processes")}):"
  expect unusual.lines()[0]
    == if unusual_groups(lives).is_empty() { "{heading} none" } else { heading }
  check_list(unusual.lines()[1..], unusual_groups(lives), max_groups)

  if not doubtful_groups(lives).is_empty() {
    doubtful = sections.remove(0)
    expect doubtful.lines()[0] == "Possibly stuck, but missing from at least half of the samples:"
    check_list(doubtful.lines()[1..], doubtful_groups(lives), max_groups)
  }

  if not common_groups(lives).is_empty() {
    common = sections.remove(0)
    expect common.lines()[0] == "Never moved, but too common to be unusual:"
    check_list(common.lines()[1..], common_groups(lives), max_groups)
  }

  picks = pick_lines(lives).join("\n").trim_end()
  expect sections == if picks.is_empty() { [] } else { ["Processes to debug:\n{picks}"] }
}

const restless: Habit = :follows([:main, :solve, :main, :solve, :main, :solve])

test "each heading is followed by that sample's own stacks" (crowds: Crowds, max_groups: UpToFour) {
  sample_count = each(1..=max_samples)
  lives = lives_of(crowds, sample_count)
  every_sample = printed(lives, max_groups, true)
  for index in 0..sample_count { check_sample(every_sample[index], lives, index, max_groups) }
  expect printed(lives, max_groups, false) == every_sample[sample_count - 1..]
}

test "the findings are those of a plain model" (crowds: Crowds, max_groups: UpToFour) {
  check_findings(lives_of(crowds, each(1..=max_samples)), max_groups)
}

// Generated crowds are mostly over the limit. These groups are small, and each of their processes
// misses its own samples.
test "small groups that miss samples are judged as a plain model judges them" (
  stayers: List<(Place, [Bool; max_samples])>,
  max_groups: UpToFour,
) {
  var crowds =
    stayers.map(((place, answers)) => Crowd { habit: :stays_and_answers(place, answers), size: 1 })
  crowds.push(Crowd { habit: restless, size: 7 })
  sample_count = each(4..=max_samples)
  lives = lives_of(crowds, sample_count)
  check_sample(printed(lives, max_groups, false)[0], lives, sample_count - 1, max_groups)
  check_findings(lives, max_groups)
}

// 36 processes are heard from twice, so that a group of seven is common.
const mixed_job: List<Crowd> = [
  Crowd { habit: :stays(:exit), size: 7 },
  Crowd { habit: :stays(:solve), size: 3 },
  Crowd { habit: :stays_but_misses(:barrier, 2), size: 2 },
  Crowd { habit: :stays(:barrier), size: 7 },
  Crowd { habit: :stays(:helper), size: 7 },
  Crowd { habit: :stays(:recursion), size: 1 },
  Crowd { habit: :stays(:helper), size: 1 },
  Crowd { habit: :stays(:main), size: 6 },
  Crowd { habit: :is_silent, size: 1 },
  Crowd { habit: restless, size: 2 },
]

test "findings with every kind of line" {
  lives = lives_of(mixed_job, 3)
  check_findings(lives, each(1, 2, 3))
  expect printed(lives, 1, false)[1..].flat_map(section => section.lines()) == [
    "Across the samples: 2 moved, 34 never moved, 1 not heard from twice.",
    "Unusual groups that never moved (of up to 6 processes):",
    "  1 process  [26]  main > solve > solve",
    "  … hidden: 1 group of 6, 1 group of 3",
    "Never moved, but too common to be unusual:",
    "  9 processes  [10-18]  main > solve > barrier",
    "  … hidden: 1 group of 8, 1 group of 7",
    "Processes to debug:",
    "  26: stuck in solve > solve",
    "  7: stuck in main > solve (one of 3)",
    "  28: stuck in main (one of 6)",
    "  34: missing from every sample",
    "  0: waiting in main > barrier (one of 7)",
  ]
}

test "the doubtful pick counts toward the five, and a large group is never doubtful" {
  seldom = [true, false, true, false, false, false]
  var crowds: List<Crowd> = [
    Crowd { habit: :stays_and_answers(:exit, seldom), size: 1 },
    Crowd { habit: :stays_and_answers(:helper, seldom), size: 7 },
  ]

  (stuck_count, last_pick) = each(
    (2, "  2: waiting in helper > solve (one of 7)"),
    (3, "  1: missing from the last two samples (one of 8)"),
    (4, "  0: possibly stuck in main > barrier"),
    (5, "  12: stuck in solve > barrier"),
  )
  for place in Place.all[..stuck_count] { crowds.push(Crowd { habit: :stays(place), size: 1 }) }
  lives = lives_of(crowds, 5)
  check_findings(lives, 1)
  expect printed(lives, 1, false)[5].lines()[5..] == [last_pick]
}

// The job is small and the loss is light, so runs often lose no message, or just one.
test "the overview gives the lost messages whenever there are any" (loss: UpToFour, seed: Int) {
  plan = Plan { layout: Layout.new(4, 4), sample_count: 5, conditions: Conditions { loss } }
  outcome = simulation.run(plan, random.new(seed), (_, _) => frozen("main"))
  expect overview(plan, outcome, plain_style(groups: 1, ranges: 1)).cut('\n').1
    == match outcome.dropped {
      0 => ""
      else => "The network lost {outcome.dropped} of {outcome.sent} messages.\n"
    }
}

// The last three begin no call's name.
table Start  | prefix: fold.Prefix {
  main       | "main"
  solve      | "s"
  barrier    | "barr"
  helper     | "helper"
  other_case | "Main"
  middle     | "olve"
  too_long   | "solver"
}

test "folding changes just the names in a report, as a plain model does" (
  crowds: Crowds,
  max_groups: UpToFour,
  first: Start,
  second: Start,
) {
  prefixes: List<fold.Prefix> = [first.prefix, second.prefix]
  lives = lives_of(crowds, 4)
  expected = printed(lives, max_groups, true).map(section => {
    lines = section.lines()
    body = if section.starts_with("Sample ") {
      folded_tree(lines[1..], prefixes)
    } else {
      lines[1..].map(line => folded_finding(line, lives, prefixes))
    }

    ([Text(lines[0])] + body).join("\n")
  })

  expect printed(lives, max_groups, true, prefixes) == expected
}

test "a call that's only made inside folded calls is never named" (
  crowds: Crowds,
  max_groups: UpToFour,
) {
  for section in printed(lives_of(crowds, 4), max_groups, true, ["main", "help"]) {
    expect not section.contains("solve") and not section.contains("barrier")
  }
}

test "when no call is folded, the report is as it was" (crowds: Crowds, max_groups: UpToFour) {
  lives = lives_of(crowds, 4)
  expect printed(lives, max_groups, true, ["Main", "olve", "solver", "(", "…"])
    == printed(lives, max_groups, true)
}
