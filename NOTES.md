# Notes

## Open questions
None.

## Rules that must always hold
1. In each sample, every process appears at exactly one stack ending, or in the missing list.
2. Number ranges expand to precisely the processes that reported that stack.
3. Shortening the display never hides a group without giving its size.
4. A process that was seen to move is never called stuck, and one that kept giving the same stack is never overlooked.
5. A crashed collector costs me no process: its children are adopted, and are in the same sample.
6. Every sample ends, whatever crashes and whatever the network loses.
7. A group is flatly called stuck only if it's within the limit, and one of its processes is at a stack ending in more than half of the samples.
8. Every process that never moved is in exactly one of the three lists, under its own stack, or counted in that list's hidden sizes.
9. A sample lists a process only under the stack that the recording gives it in that sample. With no loss, no `--silent` and delays under 200 ms, it lists all that the recording does.
10. Any saved recording can be read back, and without faults gives exactly the samples that were saved.
11. A refused run leaves the file that `--save` names alone.
12. The report never names a call that was made inside a folded call.
13. When no call is folded, the report is just as it is without `--fold`.
14. A process that's missing from both of the last two samples is never called still moving.
15. If the first unusual group has a process in a sample, that sample's tree shows it, however short the tree is.

## Other rules
### Collectors and the network
- Processes are numbered from 0. Collectors are numbered from 1, level by level from the top.
- Any collector but the top can crash, at a moment that the seed chooses, and it doesn't restart. A crash that nobody noticed, as when it comes after the collector's last report, isn't printed.
- Rule 5 needs messages to get through. A process that's given up on, through loss or delay, is asked again in the next sample. A collector that's waiting for its own children replies that it's working, but one whose replies are slow can't be told from a crashed one, so its children are adopted too. Adoption lasts for the rest of the run.
- Delays are whole milliseconds.

### The findings
- The findings, and so rule 4, go only by what reaches the top. A lower collector passes up who moved, but not who answered twice, and what it knows is lost if its reports are. One answer shows nothing either way.
- Late word counts when samples are compared: a stack that missed its sample, or news of a move, even from a collector that was given up on or about a stack that was lost. But the process is still missing from that sample, so a late stack doesn't keep it from being doubtful or vanishing. It can be stuck, possibly stuck or moving, and yet missing from every sample.
- A group's size is of those known never to have moved, and a group is never split between lists.
- Among unusual or doubtful groups of one size, the one with the lowest process comes first. Among common groups, it comes last.
- The picks come in this order: one from each unusual group, one from the first doubtful group, one that's missing from every sample, one that has vanished, whether or not it moved, one from the last common group if there are several, even if it's hidden, one from the first, and one that's still moving. Each is the lowest-numbered of its kind not yet picked that answered in the last sample, or else just the lowest. Its "one of N" counts all of its kind, even those picked for another reason. The still moving are those that moved and are in one of the last two samples, or in the only one.

### The report
- The doubtful list comes straight after the unusual one, and only when it has a group. Each list has its own allowance of `--groups`, and each hidden group's own size is given.
- A tree with more than `--groups` groups keeps those that have stuck processes, in the order of the unusual list, and then the largest. An unusual group that's wholly missing from the sample takes up no room, and doubtful processes aren't marked or kept first. Rule 15 is about the group's line, so a stuck process that shares its stack with passers-by may be among the label's `+N more`.
- `(no further call)` is the processes whose stacks end at the line that it hangs from, even if that's a folded call.
- Groups that differ only inside a folded call keep their own lines, sizes and stuck marks. A tree names them just `…`, and a list may write them alike. A pick gives the last two calls that are still named.
- A prefix is matched exactly: case matters, no character is a wildcard, and it isn't trimmed. The order of prefixes makes no difference.

### Recordings
- A stack's line has numbers and ranges joined by commas, then spaces or tabs, then names joined by `;`. A name can't be empty or have an ASCII control character. Spaces and tabs around a line or a name are ignored, and any run of them may follow `processes`. A byte-order mark and leading zeros are allowed.
- A refused recording prints nothing on standard output. A bad line counts even in a sample that `--from` skips. For a process that's listed twice, the bad line is the one that repeats it.
- The samples that `--from` skips count for nothing, so crashes come in those that are taken. Headings keep the recording's numbers, but a saved recording starts again from 1.
- The recording is saved before the report is printed. If it can't be, the run exits with 1, prints no report and leaves any old file as it was.
- A saved recording can give other findings than a run with faults did, since that run may have learned from stacks that were in no sample.
- Five samples of 100,000 processes take under a minute if their stacks are shallow, even with a different line for each, in any order. They take under a minute and 4 GB if all but a few share a stack of 1,000 calls. A slow network is an exception to both.

### Options
- Finding stuck processes still exits with 0, and a bad option exits with 2. That includes asking for more crashes than there are collectors, and an empty prefix, even with `--save -`.
- `--job`, `-n` and `--samples` are refused with `--stacks`, even at their default values. `--from` is refused without it, or if there's no such sample.
- A second `--stacks` or `--save` is refused, even with the same value. Any other option that takes one value keeps its last.
- Counts go up to 2,147,483,647, as MPI's process numbers do, though memory runs out long before.
