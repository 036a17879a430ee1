# Notes

## Rules that must always hold
1. A source is never connected to ground. A step that would do it, through anything at all, is stopped, and I'm shown the path. A plan whose switches were found that way is refused.
2. Nothing is labeled isolated while a closed path joins it to a source.
3. Every customer who loses supply is listed at the step that did it, and nobody else is.
4. A stuck breaker never leaves the position that it's stuck in, and a step moves no switch but its own.
5. A plan doesn't pass if it breaks an instructor's rule, or moves an isolating switch under load.
6. Reordering or saving my plan never loses a step, a `found` line or a comment.
7. Nothing is shown as grounded, or passes as grounded for work, on a ground that reaches it only through a breaker, a transformer or a customer.
8. From a permit's issue to its cancellation, everything that it covers stays isolated, and grounded if it needs to be, whatever the steps and stuck breakers.
9. No plan passes with a permit refused, or still in force at the end.
10. A rehearsal starts with each switch where the plan says it was found, and every other in its normal position.
11. A model loads only if each of its named parts is wired to a source.
12. Neither `l` nor `q` drops an unsaved plan without asking, and a save never replaces a plan that I loaded and then undid without asking.
13. From 8 rows up, the breaker that I mark is the one that I see highlighted, and the dialog's keys are in view.

## Other rules
- An open breaker isn't isolation. Equipment is isolated only if no closed path would reach a source even with every breaker closed. What only a breaker holds off is dead, or "grounded, not isolated".
- An isolating switch that's moved under load fails the plan, but moves, so the trainee sees who loses supply.
- The rehearsal goes on after a stopped step. Its switch stays where it was, the plan fails, and the later steps are rehearsed from there.
- A closed switch doesn't short out a line or a transformer beside it, so that equipment's isolating switches still count as under load. A busbar does short it out.
- An isolating switch carries current if it's on a closed path from a source to a customer or to another source, even when a parallel feed would keep everyone supplied. It may still be moved while buses and closed switches alone bypass it. A loop through a source, a customer, a line or a transformer isn't a bypass.
- Wires and buses that touch are one busbar, and it doesn't matter where along it a part taps in. No current goes round a loop back to the busbar that it left.
- Everything but an open switch conducts, so a customer with two feeds joins them. That goes for what's live or isolated, supply, current, stopping a step and every rule but a ground for work.
- An unloaded line or transformer draws no current. An instructor who thinks otherwise writes an `only when` rule.
- A loss of supply is always listed, and marked `!` in the plan. It fails the plan only if a rule protects that customer.
- A broken rule counts once, at the step that breaks it, and is shown as still wrong until it's mended. One that's broken from the start, in normal service or as found, is reported before the first step.
- The path for a customer is the feed that they lost. For an `only when` rule it's the wiring between the two switches. A problem that's only about where a switch stands has none.
- If isolated work lacks a ground, and a closed path joins an ungrounded side of it to a closed grounding switch, that path is shown from that side, and the problem names the first breaker, transformer or customer on it. With no such path, it names nothing and has no path. Either way it's one problem.
- A breaker that's stuck open can still open, but can't close again, and the other way around. So one can fail on the return to service. Stuck marks aren't saved.
- A stuck mark doesn't change where a breaker starts. One that's found open and marked stuck closed starts open.
- Whether a source was found grounded goes by all the `found` lines together. So that refusal has no line number. It names the grounding switch before the path, since after `l` the message is cut to the window's width.
- A `found` line is also too late after an `issue` or a `cancel`, but not after a comment or a blank line.
- Work on a switch needs both of its sides isolated, and both grounded if the rule asks for a ground.
- Under a permit, a part with no rule for work needs a ground, and so does one with both rules.
- A permit's name is apart from the model's names, so it may be the same as a part's.
- When a permit stops a step, the path from a source to a covered switch ends at its side. The path to a ground begins at the covered part, even an open switch, and is one that counted.
- A step that a permit stops isn't also reported as under load, since its switch didn't move.
- A return that wasn't written goes by the plan's lines, so it also cancels an `issue` that was refused.
- A diagram that doesn't fit follows an `issue` to its first part. The legend explains the mark for a permit only in a rehearsal where one comes into force.
- At 30 columns or more the heading shows the verdict whole. The title is shortened first, and then the list of stuck breakers.
- Lines end with LF or CR LF. A model or a plan with any other line break between its words is refused. Saving ends every line with CR LF if any had it, and drops a byte-order mark.
- Names are one word, and case matters. A model with a loose wire, a tab or another control character within its diagram, or a switch with the wrong number of wires, is refused.
- A model's other refusals come before that of a part that's wired to no source, which names the first such part in reading order. A loop of bare wire needs no source.
- A return that wasn't written follows the outage as that's reordered. Moving a step in it, into it or out of it writes it into the plan.
- A comment beside a step moves with it, and one on its own line stays.
- A plan that came through a pipe can't be saved or loaded again.
- Saving is refused if someone else has changed the file since it was read. After that refusal, or if the disk fails a save of my changes, the plan counts as unsaved until it's saved or loaded, even after an undo. A saved plan still counts as saved after a load that fails, or after the disk fails a save that had nothing new to write. `q` doesn't look at the file. Ctrl-C quits without asking.
