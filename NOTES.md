# Notes

## Open questions
None.

## Rules that must always hold
1. In each sample, every process appears at exactly one stack ending, or in the missing list.
2. Number ranges expand to precisely the processes that reported that stack.
3. Shortening the display never hides a group without giving its size.
4. A process that was seen to move is never called stuck, and one that kept giving the same stack is never overlooked.
5. A crashed collector costs me no process: its children are adopted, and are in the same sample.
6. Every sample ends, whatever crashes and whatever the network loses.
7. A group is flatly called stuck only if it's within the limit, and one of its processes is at a stack ending in more than half of the samples.
8. Every process that never moved is in exactly one of the three lists, under its own stack, or counted in that list's hidden sizes.
9. A sample lists a process only under the stack that the recording gives it in that sample. With no loss, no `--silent` and delays under 200 ms, it lists all that the recording does.
10. Any saved recording can be read back, and without faults gives exactly the samples that were saved.
11. A refused run leaves the file that `--save` names alone.
12. The report never names a call that was made inside a folded call.
13. When no call is folded, the report is just as it is without `--fold`.
14. A process that's missing from both of the last two samples is never called still moving.
15. If the first unusual group has a process in a sample, that sample's tree shows it, however short the tree is.

## Other rules
- A process "never moved" if it answered for at least two samples, with the same stack every time. One answer shows nothing either way.
- One move counts for the whole run, so a process that moves and then hangs is "still moving", unless `--from` skips the move or it's missing from the last two samples.
- Each hidden group's own size is given, and not just their total.
- The findings, and so rule 4, go only by what reaches the top. A lower collector passes up who moved, but not who answered twice, and what it knows is lost if its reports are.
- Rule 5 needs messages to get through. If eight asks in a row go unanswered, through loss or delay, the process is missing from that sample. It's asked again in the next.
- A slow collector can't be told from a crashed one, so its children are adopted too. Adoption lasts for the rest of the run, and a crashed collector doesn't restart.
- Any collector can crash, but the top, which is the command itself, never does.
- A crash comes at a moment that the seed chooses. One that nobody noticed, as when it comes after the collector's last report, isn't printed.
- Processes are numbered from 0. Collectors are numbered from 1, level by level from the top.
- A move counts if any collector saw it and got word to the top, even if that sample's stack was lost on the way, or the word came late or from a collector that had been given up on.
- A stack that comes too late for its sample leaves the process missing from that sample, but still counts as its answer when samples are compared. So a process can be stuck, possibly stuck or moving, and missing from every sample.
- A group's size is of those known never to have moved.
- Groups aren't split. One process that's in more than half of the samples makes its whole group unusual, and a group over the limit is common however often it's missing.
- The doubtful list comes straight after the unusual one, and only when it has a group. Each list has its own allowance of `--groups`.
- A shortened tree keeps the groups that have stuck processes first, in the order of the unusual list, and then the largest. An unusual group with none of its processes in a sample takes up no room in that tree. Doubtful processes aren't marked or counted as stuck there, or kept first.
- Rule 15 is about the group's line. Its label is still cut to `--ranges`, so where others pass through the same stack, the stuck process may be among the `+N more`.
- Unusual and doubtful groups are listed smallest first, with ties going to the one that has the lowest process. Common groups are listed in just the opposite order.
- At most five processes are picked: one from each unusual group, smallest first, then one from the first doubtful group, one that's missing from every sample, one that has vanished, one from the last common group if there are several, even if it's hidden, one from the first, and one that moves. Each is the lowest-numbered of its kind that answered in the last sample, or else just the lowest. None is picked twice. The one that moves is chosen and counted among those that are in at least one of the last two samples, or in the only one.
- A process has vanished if it's in some sample that was taken, but missing from both of the last two, whether or not it moved. A late stack doesn't help. Its pick's "one of N" counts all that have vanished, even those that are picked for another reason.
- Delays are whole milliseconds.
- Counts on the command line go up to 2,147,483,647, as MPI's process numbers do, though memory runs out long before.
- A bad option exits with 2, as does asking for more crashes than there are collectors. Finding stuck processes still exits with 0.
- A recording is refused with exit code 2, nothing on standard output and the number of its first bad line, even if that's in a sample that `--from` skips. For a process that's listed twice, the bad line is the one that repeats it.
- A recording may begin with a byte-order mark, its numbers may have leading zeros, and any run of spaces and tabs may follow `processes`.
- `--job`, `-n` and `--samples` are refused with `--stacks`, even at their default values. `--from` is refused without it, or if there's no such sample.
- A second `--stacks` or `--save` is refused with exit code 2, even with the same value. Any other option that takes one value keeps its last.
- The samples that `--from` skips count for nothing, so crashes come in those that are taken. Headings keep the recording's numbers, but a saved recording starts again from 1.
- The recording is saved before the report is printed. If it can't be, the run exits with 1, prints no report and leaves any old file as it was.
- Five samples with a line for each of 100,000 processes take seconds, not minutes, in any order, and even if no two stacks are the same, so long as the stacks are shallow.
- Five samples of 100,000 processes that share a stack of 1,000 calls take under a minute and 4 GB, also when a few are elsewhere. Very long files, deep stacks that mostly differ and slow networks have the limits in README.md.
- `--fold` changes only how stacks are written. Who moved, the groups, their order, `--groups` and the picks all go by whole stacks, so two groups can be written alike.
- A fork inside a folded call keeps every line, with its ranges and stuck marks.
- In a tree, stacks that end at a folded call are still `(no further call)`. Those that end at a fork inside it are `…`.
- A prefix isn't trimmed, so one that's just a space is accepted. An empty one is refused even with `--save -`, which prints no report.
