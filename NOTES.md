# Notes

## Open questions about the spec
- **Is an open breaker enough to isolate?** The spec says "isolated only when no closed path reaches any source". We ask for more, as a control room does: there must be no such path even if every breaker closed. Equipment that only a breaker holds off is labeled dead.
- **Is an isolating switch stopped when it's moved under load?** The spec only stops a step that connects a source to ground. So this one is a violation, but it's carried out, and the trainee sees who loses supply.
- **Does a stopped step end the rehearsal?** No. Its switch stays where it was, the plan fails, and the later steps are rehearsed from there.

## Rules that must always hold
1. A source is never connected to ground. A step that would do it is stopped, and I'm shown the path.
2. Nothing is labeled isolated while a closed path joins it to a source.
3. Every customer who loses supply is listed at the step that did it, and nobody else is.
4. A stuck breaker never leaves the position that it's stuck in, and a step moves no switch but its own.
5. A plan doesn't pass if it breaks an instructor's rule, or moves an isolating switch under load.
6. Reordering or saving my plan never loses a step or a comment.
