# Switching Order Rehearsal
Steps a written switching plan through a model substation, on the whole terminal. It colors what's live, dead, isolated or grounded, lists who loses supply, and shows the path behind each step that's in the wrong order.

    stet build
    tmp/main examples/riverside.model examples/t1-mistakes.plan

That plan is an exercise: press `n` to find a problem, and `[` or `]` to move the step, until the plan passes. examples/t1-outage.plan is a correct one, and examples/main-bus.plan changes buses under load in examples/hilltop.model.

```
 Riverside 66/11 kV                                               ✗ 10 problems
╭ Diagram ─────────────────────────────────────────────────────────────────────╮
│        66 kV                                11 kV        ┏━■ F1━⌂ Hospital   │
│(North)━[L1]━● D1━□ CB1═╦═[T1]═╦═□ CB2━● D2━[BusA]━━━━━━━━┻━■ F2━⌂ School     │
│                        ▽ G1   ▼ G2           ┗━● D5━┓                        │
│                                                     ■ TIE                    │
│                        ▽ G3   ▽ G4           ┏━● D6━┛                        │
│(South)━[L2]━● D3━■ CB3━┻━[T2]━┻━■ CB4━● D4━[BusB]━━━━━━━━┳━■ F3━⌂ Mill       │
│                                                          ┗━■ F4━⌂ Village    │
│━ live  ─ dead  ┄ isolated  ═ grounded, not isolated  ═ isolated and grounded │
│closed/open: ■□ breaker  ●○ isolating  ▼▽ grounding   (source)  ⌂ customer    │
╰──────────────────────────────────────────────────────────────────────────────╯
╭ Plan ─────────────────╮╭ 11. close CB1 ──────────────────────────────────────╮
│✓ 6. open D2           ││STOPPED: this would connect a source to ground.      │
│✓ 7. close G2          ││North → L1 → D1 → CB1 → T1 → G2                      │
│✓ Work, then return    ││Still wrong: G2 grounds equipment that isn't         │
│✓ 8. open G1          ┃││isolated.                                            │
│✗ 9. close D1         ┃││Now grounded, not isolated: T1                       │
│✓ 10. close D2         ││                                                     │
│✗ 11. close CB1        ││                                                     │
╰───────────────────────╯╰─────────────────────────────────────────────────────╯
space step  n problem  [ earlier  ] later  s stuck  ? keys  q quit
```

| Key | What it does |
|-|-|
| `↓` `↑`, `j` `k`, Space | Next or previous step |
| `n` | Next problem or loss of supply |
| `p` | Trace the next path, if the step has several problems |
| `r` | Go to the return to service |
| `[` `]` | Move the step earlier or later |
| `s` | Mark a breaker as stuck closed or stuck open, or free it |
| `u` | Undo |
| `w`, `l` | Write the plan to its file, or load it again after editing it elsewhere |
| `H` `J` `K` `L` | Pan a diagram that doesn't fit |
| Tab | Let the arrows scroll the step's details |
| `?`, `q` | List the keys, or quit |

## Writing a plan
Each line is `open SWITCH` or `close SWITCH`, and `#` begins a comment. A line that says `return` begins the return to service. Without one, the return is the plan undone from last step to first.

A plan passes if it keeps the instructor's rules, and:
- no step would connect a source to ground,
- no isolating switch makes or breaks current,
- every step moves its switch, and
- every switch ends in its normal position.

## Writing a model
```
title Farm feeder
source   Grid
breaker  CB
isolator D
line     L1
ground   G
customer Farm
open G    # In normal service. Every other switch is closed.

rule isolate and ground L1 for work
rule isolate before grounding

diagram
  "11 kV"
[Grid]-[CB]-[D]-+-[L1]-[Farm]
                [G]
```
The kinds are `source`, `customer`, `line`, `transformer`, `bus`, `breaker`, `isolator` and `ground`, each followed by any number of names. All that follows `diagram` is the drawing, and that's also the wiring. `-` and `|` are wires, `+` joins whatever leads to it on any side, `-|-` crosses without touching, and quotes hold a caption.

| After `rule` | It's broken when |
|-|-|
| `keep Farm supplied`, `keep all customers supplied` | the customer has no supply |
| `never connect North to South` | a closed path joins the two |
| `isolate before grounding` | a grounding switch is closed on something that isn't isolated |
| `open D only when CB is open`, or with `close`, `move` and `is closed` | the step comes while the other switch stands the other way |
| `isolate L1 for work`, `isolate and ground L1 for work` | that isn't so when the return to service begins |

## What's proved
For any circuit, plan and stuck breakers:
- No model that's accepted starts with a source connected to ground, and no step of a rehearsal connects one. A step is stopped only if it would, and the path that's found for it is a real one.
- A part is judged live exactly when a closed path reaches it from a source, and is never judged isolated then.
- Each step lists exactly the customers who were live before it and aren't after it.
- A step moves no switch but its own, and a stuck breaker never leaves the position that it's stuck in.
- Moving a step loses no line of the plan.

The rest is only tested: that the circuit matches the drawing, that the screen shows what was worked out, the check for current in an isolating switch, whether a plan passes, and saving. The checks for `keep` and `never connect` are proved to miss nothing, but reporting them is only tested, as are the other rules.

## The code in src/
| Files | What they do |
|-|-|
| statement, mistake, drawing, model, rule_reader, plan, plan_file | Read models and plans, and save plans |
| circuit, paths, survey, supply, current | Work out what's joined to what |
| switching, rules, finding, rehearsal | Carry out the steps, and judge them |
| main, app, keys, view, dialogs, diagram_panel, diagram, viewport | The interface |
