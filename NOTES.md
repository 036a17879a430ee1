# Notes

## Rules that must always hold
1. A source is never connected to ground. A step that would do it, through anything at all, is stopped, and I'm shown the path. A plan whose switches were found that way is refused.
2. Nothing is labeled isolated while a closed path joins it to a source.
3. Every customer who loses supply is listed at the step that did it, and nobody else is.
4. A stuck breaker never leaves the position that it's stuck in, and a step moves no switch but its own.
5. A plan doesn't pass if it breaks an instructor's rule, or moves an isolating switch under load.
6. Reordering or saving my plan never loses a step, a `found` line or a comment.
7. Nothing is shown as grounded, or passes as grounded for work, on a ground that reaches it only through a breaker, a transformer or a customer.
8. From a permit's issue to its cancellation, everything that it covers stays isolated, and grounded if it needs to be, whatever the steps and stuck breakers.
9. No plan passes with a permit refused, or still in force at the end.
10. A rehearsal starts with each switch where the plan says it was found, and every other in its normal position.
11. A model loads only if each of its named parts is wired to a source.
12. Neither `l` nor `q` drops an unsaved plan without asking, and a save never replaces a plan that I loaded and then undid without asking.
13. From 8 rows up, the breaker that I mark is the one that I see highlighted, and the dialog's keys are in view.

## Other rules
### Judging a plan
- Everything but an open switch conducts. So a customer with two feeds joins them, and one that's fed only through another customer still has supply.
- An isolating switch carries current if it's on a closed path from a source to a customer or to another source, even when a parallel feed would keep everyone supplied. Wires and buses that touch are one busbar, wherever a part taps in, and no current goes round a loop back to the busbar that it left. So a busbar shorts out a line or a transformer beside it, but a closed switch doesn't. The switch may still be moved while buses and closed switches alone bypass it, with no source, customer, line or transformer in that loop.
- The rehearsal goes on after a problem. An isolating switch that's under load does move, so the trainee sees who loses supply. A stopped step leaves its switch where it was, so it isn't also reported as under load.
- A broken rule counts once, at the step that breaks it, or at the first row if it's broken from the start. It's shown as still wrong until it's mended. A rule that's written twice is one rule, but rules that only overlap each count, as do both rules for work on one part, or `never connect` written both ways round.
- The path that's shown depends on the problem:
  - For a customer, it's the feed that they lost.
  - For an `only when` rule, it's the wiring between the two switches.
  - For isolated work that lacks a ground, it's a closed path from an ungrounded side to a closed grounding switch, and the problem names the first breaker, transformer or customer on it. With no such path, it names nothing and shows none. Either way it's one problem.
  - For a step that a permit stops, a path from a source to a covered switch ends at its side. A path to a ground begins at the covered part, even an open switch, and is one that counted.
  - A problem that's only about where a switch stands has none.

### Reading models and plans
- Lines end with LF or CR LF. A model or a plan with any other line break between its words is refused.
- Names are one word, and case matters. A permit's name may be the same as a part's.
- A model with no `title` line is called "Substation".
- A model is refused if it has a loose wire, a tab or another control character within its diagram, or a switch with the wrong number of wires. The refusal of a part that's wired to no source comes after all others, and names the first such part in reading order. A loop of bare wire needs no source.
- Whether a source was found grounded goes by all the `found` lines together, so that refusal has no line number. It names the grounding switch before the path, since after `l` the message is cut to the window's width.

### Changing and saving a plan
- A return that wasn't written follows the plan's lines as they're reordered, and cancels even an `issue` that was refused. Moving a step in it, into it or out of it writes it into the plan.
- A comment beside a step moves with it, and one on its own line stays.
- Giving a breaker the stuck mark that it already has takes no undo.
- Saving ends every line with CR LF if any had it, and drops a byte-order mark. It puts back a file that has been deleted.
- `q` doesn't look at the file, so it doesn't notice that someone else has changed it.
- A plan that came through a pipe can't be saved or loaded again.

### The screen
- At 30 columns or more the heading shows the verdict whole. The title is shortened first, and then the list of stuck breakers.
- The legend is shown from 17 rows up. It explains the mark for a permit only in a rehearsal where one comes into force.
- A diagram that doesn't fit follows an `issue` to its first part.
- A load keeps the selection's place in the list, or selects the last row if the new plan is too short for that. An undo puts the selection back.
