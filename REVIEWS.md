# Reviews
The owner has decided every case in the two reviews of 2027-01-08. Cases 1 to 3 of the first, and 1 and 2 of the second, have been fixed. The others stand as built.

## 2027-01-08, at 703d019
**No bug found.** Everything below was tried in the built program, on a pseudo-terminal.

### What I tried
- The verdicts, refusals and saved file of the ticket's eight cases, and `found` lines together with permits, stuck breakers and rules that are broken from the start.
- 1,000 random meshed substations, with rules, `found` lines, permits and an unwritten return. Each had the same number of problems as a separate model that I wrote for this review.
- Parallel feeds, a bypass through a stuck breaker, two sources and no customer, no source, a feed through a customer, and permits on sources, customers and switches.
- Names such as `return`, `found` and `diagram`, wide and combining characters, escape codes in a comment, CR LF and a byte-order mark. Riverside, cut short at each byte, was refused unless it had lost only its last newline.
- Saving and loading through links and pipes, from two runs, and after the file was emptied, deleted or replaced, or its folder was.
- 30,000 random keys and mouse events, in windows from 1×1 to 300×90, with no panic or lost line.
- Size. A step that cuts off 1,000 customers is quick. A load or a move takes a second or less on 100 bays, and 4 s with three rules and a permit on each. On 500 bays with 6,000 steps it takes 30 s and 2 GB, which is beyond any exercise.

### For the owner to decide
None of these breaks a written rule, but each could hurt a user. The worst is first.

1. **A part that's drawn against a live wire can be left unconnected, with no warning.** With the plan `close G`, this model passes, and shows L1 as isolated and grounded:

   ```
   source S
   line L1
   ground G
   customer C
   open G
   rule isolate and ground L1 for work
   diagram
   [S]
    |
    |[L1]-[G]
    |
   [C]
   ```

   A tap needs a `+` in place of that `|`. The same happens with `[L1]` right under `[Bus]`, or a `+` right under a `-`. No wire has a loose end, so nothing is refused. Riverside stacks parts that aren't joined, but should the other two be refused?
2. **An edit that was loaded and then undone can be written over.** With examples/t1-outage.plan on the screen, add `issue P1 on T1` to its file, and press `l`, `u` and `q`. It says "Your changes to the plan aren't saved", and `w` then writes the old plan over the edit. There's no redo. Should it say that saving would replace a newer plan?
3. **`q` doesn't ask when an editor has written over a saved order.** Move a step, press `w`, and then save the old order from an editor. Another `w` says "Not saved: the file has been changed", but `q` then quits at once, and the new order is gone. Should a refused save count as unsaved, as a failed one does?
4. **An isolating switch may switch an unloaded transformer,** as NOTES.md says. In `[S]-[D]-[T]-[CB]-[C]`, the plan `open CB`, `open D` passes. An instructor has to forbid it with an `only when` rule, and README.md doesn't tell them so.
5. **A customer can be kept supplied through another customer,** as NOTES.md says. If C1 has two feeds, opening C2's own feeder passes `keep all customers supplied`, with nobody listed, though C2's only path runs through C1. Should that count as supply?
6. **`found closed G1` is refused in Riverside,** since it grounds a source. That's the open question in NOTES.md. The refusal is the safe answer, but after `l` a long path is cut to the window's width, so it has to be read by starting again.

## 2027-01-08, second review, at 4307eae
**No bug found.** I looked where the review above didn't, in the built program on a pseudo-terminal.

### What I tried
- Every row of 400 random meshed substations, with rules, `found` lines, permits and stuck breakers, against a separate model that I wrote for this review. That's 10,800 screens. The problems' words and rows, the lists of supply, equipment and permits, and the diagram's colors, switch symbols and underlines all agreed. Each path in the details was a real one, between the right ends.
- 25 random runs of 50 actions, typed one key at a time and then all at once. Both ways left the same screen and file.
- Tab and scrolling, the dialogs in small windows, a click, the wheel, a resize, pasted text and `NO_COLOR`. With 400 feeders off one bus, I could reach every lost customer, the last breaker and the diagram's far edge.
- Ctrl-Z with an edit before `fg`, SIGTERM, a hangup, and closing the terminal at the question on quitting.
- Saving with a size limit that fails the write, a 255-character file name, a hard link, a pipe in the file's place, and various permissions. I ran as root, so I couldn't try a file or a folder that refuses writes.
- Empty, Latin-1 and UTF-16 files, NULs and invisible characters, a file pasted in twice, and the two arguments swapped.

### For the owner to decide
These add to the six above. None breaks a written rule. The worst is first.

1. **A stray `l` drops an unsaved order, and `q` then doesn't ask.** It's an easy slip, since `L` pans right. With examples/t1-mistakes.plan, press Space and `]`, and then `l` twice. It says "Press u to go back to the plan that you had", but `u` changes nothing, since each `l` takes its own undo. A second `u` would bring the order back, but `q` quits at once, and it's gone. Should `l` ask first, or a load that changes nothing take no undo?
2. **In a short window, `s` can mark a breaker that isn't in view.** With Riverside at 80×10, press `s` and then `↓` eight times. The list ends at F3 with nothing highlighted, and `c` marks F4. With twelve or more breakers, the selection is out of view even at 13 rows. The heading does name the breaker afterward. Should the list shrink to fit?
3. **Rules that overlap count one mistake twice.** Add `rule isolate T1 for work` to Riverside, which has the rule to ground it too. An empty plan then has 2 problems, both "T1 isn't isolated for the work." `never connect North to South` and `never connect South to North` also count separately, though a rule that's repeated word for word counts once. It never changes whether a plan passes.
4. **A `#` begins a comment even in a title or a name.** `title Riverside #2` shows as "Riverside". `issue PTW#12 on T1` is refused with "expected issue PERMIT on PART", which is what it seems to say, and `cancel PTW#12` cancels a permit named PTW. Should a permit's name be allowed a `#`?
