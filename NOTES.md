# Notes

## Open questions
SPEC.md is a short brief. These are the readings that the program takes, for the owner to confirm.
- **What is "never moved"?** A process that answered in at least two samples, with the same stack every time. One answer shows nothing either way. Only stacks are compared, so a busy process that happens to be caught in the same place each time counts too.
- **What is "unusual"?** A group of never-moved processes with one stack, which is no larger than the square root of the job's size: 64 of 4,096. Larger groups are taken to be waiting for the others.
- **What is a hidden group's "size"?** Each hidden group's own size is given, and not just their total.
- **Can the top of the tree crash?** The top is the command itself, and doesn't. Any collector can.

## Rules that must always hold
1. In each sample, every process appears at exactly one stack ending, or in the missing list.
2. Number ranges expand to precisely the processes that reported that stack.
3. Shortening the display never hides a group without giving its size.
4. A process that was seen to move is never called stuck, and one that kept giving the same stack is never overlooked.
5. A crashed collector costs me no process: its children are adopted, and are in the same sample.
6. Every sample ends, whatever crashes and whatever the network loses.
