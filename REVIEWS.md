# Reviews
Nothing from the two reviews of 2027-01-07 is still open. The bug is fixed, questions 8, 9, 10 and 12
led to changes, and the owner settled the rest as the program behaved.

## 2027-01-07, at 41ff72a
One bug, of time and memory. No answer broke a rule, and nothing panicked.

### What was tried
- 8,000 random recordings, with odd names, CRLF, byte-order marks, empty samples, `--from`, `--fold`,
  shortened output and any number of crashes. For the seven in ten with no loss and delays under
  200 ms, the saved file and the report below its overview matched a separate model exactly. The
  rest had worse networks, and saved only stacks that the recording gave.
- 3,000 made-up jobs with losses and delays, the options' extremes, and 20 odd or malformed lines.
- Files cut short, joined, linked or saved over themselves, slow pipes, and a full output device.
- 100,000 processes with fanouts from 2 to 100,000, stacks of 1,000 calls, and 200,000 samples.

### Bugs
1. **A large job with deep stacks takes minutes and many gigabytes, even if it has just one stack.**

   The input is 20 KB, and has five samples of 100,000 processes that are all in the same recursion:

       python3 -c 'print("processes 100000" + ("\nsample\n0-99999 main" + ";rec" * 999) * 5)' > deep.txt
       tmp/main --stacks deep.txt

   It should take seconds. A stack may have 1,000 calls, and both NOTES.md and the ticket for
   `--stacks` want "seconds, not minutes" for that many samples and processes, even with a line for
   each. README.md warns that depth costs time, but neither of those makes an exception for it.

   It took 165 s and 12 GB, and 138 s in a second run, whose saved samples were right. With a line
   for each process, memory runs short first:

   | The stacks | File | Time | Memory |
   |-|-|-|-|
   | 100 calls, all different | 280 MB | 75 s | 13 GB |
   | 400 calls, all the same | 800 MB | 58 s | 16 GB |
   | 1,000 calls, all the same | 2 GB | stopped by the reviewer after 12 s | 17 GB by then |

### For the owner to decide
These keep to the rules as they're written, but could hurt a user. Each exits with 0 and no warning.
`hang.txt` is README.md's example.

1. **Should polling inside a folded call count as moving?** Give a process `main;halo;MPI_Wait;poll`
   and then `main;halo;MPI_Wait;yield`. With `--fold MPI_ --every-sample`, both trees show it at
   `halo > MPI_Wait > …`, yet it's "still moving". A hang in a library that polls isn't singled out.
2. **Should a run with faults be allowed to save over its own input?** `--stacks hang.txt --save
   hang.txt --loss 80` drops real stacks for good, because simulated messages were lost.
3. **Should a last line with no line ending get a warning?** A file that's cut short there can hide
   the culprit. `head -c -3 hang.txt | tmp/main --stacks - --from 2` reads `fsync` as `fsy`, calls
   process 6 "still moving" and finds nothing unusual.
4. **Should a space inside the process numbers be refused?** `0 - 7 main;solve` is read as process 0
   in a call named `- 7 main`, with the other seven missing. `1 ,2 main` and `1 2 main` go the same way.
5. **Should the report suggest `--from`?** Without it, `--stacks hang.txt` finds nothing unusual,
   though nobody moves in the last two samples.
6. **Should a tree keep its lines inside a folded call?** This is NOTES.md's open question.
   `--fold MPI_` draws six lines that are named just `…`, and told apart only by their numbers.
7. **Does "seconds, not minutes" hold on a slow network?** Five samples of 100,000 processes at
   22 calls take 9 s, but 40 s with `--delay 199ms` and 156 s with `--delay 1s`. README.md warns of it.

## 2027-01-07, a second review, at 4ae76e9
No new bug, and nothing panicked. The code hasn't changed, so the bug and questions above are still open.

### What was tried
- The whole report on a bad network, where the first review checked only the saved stacks. Of 12,000
  random recordings, 10,434 ran with losses of up to 95% or delays of up to 9 s, and the crashes went
  from none to every collector. Each tree, stuck mark, list, limit and pick was checked against the
  recording and the saved samples, with nothing shortened or folded. Each saved file read back the same.
- Saving: a write that fails partway, 80 runs with a signal sent near the end, four saves to one
  file at once, a private file, a hard link, odd file names, and closed standard streams. No file
  was left half written.
- 25 more odd lines, such as signs, other scripts' digits, numbers past 64 bits and Unicode spaces.
  Options that are repeated or look like values, and delays from 1 µs to 10,000 years.
- Shapes that might be slow: scattered crowds among lone stacks, half the job missing, and names of
  50 KB, at 40,000 to 100,000 processes, and 4,096 in recursions of random depth. None took over
  22 s. README.md's first example and its figures for a million processes hold.

### For the owner to decide
These too keep to the rules as they're written, and exit with 0 and no warning.

8. **Should the smaller of two common groups get a pick?** One machine of 128 processes that hangs in
   a job of 4,096 is over the limit of 64. It's listed as "too common to be unusual", and the only
   process to debug is a bystander, `0: waiting in main > MPI_Barrier`.

       python3 -c 'print("processes 4096" + "\nsample\n0-3967 main;MPI_Barrier\n3968-4095 main;fsync" * 5)' | tmp/main --stacks -

9. **Should a process that stops answering be singled out?** Of 8 processes, let 6 be in `main;solve`,
   then in `main;fsync`, and then missing from three samples, while the rest stay in a barrier. The
   report says `6: still moving`. With `--from 2` it isn't picked at all, and is only listed as missing.
10. **Should a shortened tree keep the first suspect?** The list and the picks put the smallest stuck
    group first, but the tree keeps the largest. With ten stuck pairs and one lone stuck process, the
    top pick is drawn only as `… hidden: 1 group of 4075, 1 group of 1`, with no stuck mark.
11. **Should `--save /dev/stdout` act like `--save -`?** It prints the recording and then the report,
    so `tmp/main --stacks hang.txt --save /dev/stdout | tmp/main --stacks -` is refused at line 10.
12. **Should a second `--stacks` or `--save` be refused?** The last one wins. Someone who gives a file
    for each sample, as in `--stacks a --stacks b`, gets a report of b alone, even if a doesn't exist.
13. **Should a `#` after a stack be a comment, or be refused?** It's kept in the name, so noting
    `6 main;checkpoint;fsync # the culprit` in one sample makes that process "still moving".
