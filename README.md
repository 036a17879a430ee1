# Switching Order Rehearsal
This program lets control room trainees rehearse a switching plan on a model substation. A plan is a written list of steps that takes equipment out of service for work and then puts it back, while the customers stay supplied. An instructor writes the model and its rules, and a trainee writes the plan.

The program fills the terminal with a diagram of the substation, and recolors it at each step. It lists who loses supply, stops any step that would connect a source to ground, and shows the path behind each step that's in the wrong order. The trainee then reorders the steps until the plan passes.

## What the words mean
There are three kinds of switch. A **breaker** can interrupt current. An **isolating switch** can't, but it makes a gap that a crew can rely on. A **grounding switch** connects equipment to ground. A **closed path** is a way along the wires that passes no open switch.

- A part is **live** if a closed path reaches it from a source.
- It's **dead** if no source reaches it, but one would if the breakers closed. An open breaker isn't isolation.
- It's **isolated** if no source would reach it even with every breaker closed.
- It's **grounded** if a closed path reaches it from a closed grounding switch, through no breaker, transformer or customer. A transformer needs such a path on each side. The screen says "isolated and grounded" or "grounded, not isolated".
- A breaker is **stuck** if you've marked it as failed, to see what that does to your plan. One that's stuck closed can close but can't open, and one that's stuck open can open but can't close. The mark doesn't move it, so a breaker can work on the way out and fail on the return.

## Rehearsing a plan
Make your terminal 80 columns wide and 24 rows high, and run these commands in this folder:

    stet build
    tmp/main examples/riverside.model examples/t1-mistakes.plan

That plan is an exercise. It has all the right steps for work on the transformer T1, in the wrong order, and the heading says that it has 10 problems.

Press `r` to go to the return to service, and then `j` four times to reach step 11:

```
 Riverside 66/11 kV                                               ✗ 10 problems
╭ Diagram ─────────────────────────────────────────────────────────────────────╮
│        66 kV                                11 kV        ┏━■ F1━⌂ Hospital   │
│(North)━[L1]━● D1━□ CB1─┬─[T1]╍╤╍□ CB2━● D2━[BusA]━━━━━━━━┻━■ F2━⌂ School     │
│                        ▽ G1   ▼ G2           ┗━● D5━┓                        │
│                                                     ■ TIE                    │
│                        ▽ G3   ▽ G4           ┏━● D6━┛                        │
│(South)━[L2]━● D3━■ CB3━┻━[T2]━┻━■ CB4━● D4━[BusB]━━━━━━━━┳━■ F3━⌂ Mill       │
│                                                          ┗━■ F4━⌂ Village    │
│━ live  ─ dead  ┄ isolated  ╍ grounded, not isolated  ═ isolated and grounded │
│closed/open: ■□ breaker  ●○ isolating  ▼▽ grounding   (source)  ⌂ customer    │
╰──────────────────────────────────────────────────────────────────────────────╯
╭ Plan ─────────────────╮╭ 11. close CB1 ──────────────────────────────────────╮
│✓ 4. open CB1          ││STOPPED: this would connect a source to ground.      │
│✗ 5. close G1          ││North → L1 → D1 → CB1 → T1 → G2                      │
│✓ 6. open D2          ┃││Still wrong: G2 grounds equipment that isn't         │
│✓ 7. close G2         ┃││isolated.                                            │
│✓ Work, then return   ┃││Now dead: T1                                         │
│✓ 8. open G1          ┃││                                                     │
│✗ 9. close D1          ││                                                     │
│✓ 10. close D2         ││                                                     │
│✗ 11. close CB1        ││                                                     │
╰───────────────────────╯╰─────────────────────────────────────────────────────╯
space step  n problem  [ earlier  ] later  s stuck  ? keys  q quit
```

The diagram shows how things stand after the selected step, and the panel at the lower right gives that step's details. Here, closing CB1 would connect North to ground, because G2 is still closed. In the plan, `✗` marks a row with a problem. A `!` marks a step that cuts a customer off, which is only a problem if a rule protects that customer.

To mend the plan, press Home to go back to the top, and then press these keys in turn. `n` finds the next problem, and `]` and `[` move the selected step later and earlier.

| Press | What that does | The heading then says |
|-|-|-|
| `n` `]` | TIE now closes before CB2 opens, so nobody loses supply. | ✗ 8 problems |
| `n` `]` | CB1 now opens before D1, as the instructor's rule asks. | ✗ 7 problems |
| `n` `]` | D2 now isolates T1 before G1 closes. | ✗ 6 problems |
| `n` `j` `j` `j` | This selects step 12, `open G2`, which comes too late. | ✗ 6 problems |
| `[` `[` `[` | G2 now opens before D1 closes. | ✓ The plan passes |

Press `q` and then `d` to quit and leave the exercise as it was. To keep your new order, press `w` before you quit.

There are four more plans in examples/. On Riverside, t1-outage.plan is a correct plan for the same work, t1-two-crews.plan has two overlapping permits to work, and t1-as-found.plan takes over with T1 already out. On hilltop.model, main-bus.plan changes buses under load.

### The keys
| Key | What it does |
|-|-|
| `↓` `↑`, `j` `k`, Space | Next or previous step |
| `n` | Next problem or loss of supply |
| `p` | Trace the next path, if the step has several problems |
| `r` | Go to the return to service |
| `[` `]` | Move the step earlier or later |
| `s` | Mark a breaker as stuck closed or stuck open, or free it |
| `u` | Undo |
| `w`, `l` | Write the plan to its file, or load it again after editing it elsewhere |
| `H` `J` `K` `L` | Pan a diagram that doesn't fit |
| Tab | Let the arrows scroll the step's details |
| `?`, `q` | List the keys, or quit |

## Writing a plan
A plan is a text file. Each step is a line that says `open SWITCH`, `close SWITCH`, `issue PERMIT on PART…` or `cancel PERMIT`. A line that says `return` begins the return to service. Without one, the return is the plan undone from last step to first.

A `#` begins a comment, even in a permit's name. So `issue PTW#12 on T1` is refused, and `cancel PTW#12` cancels a permit named PTW.

A plan passes if it keeps the instructor's rules, and:
- no step would connect a source to ground,
- no isolating switch makes or breaks current,
- every `open` and `close` moves its switch,
- every `issue` and `cancel` takes effect,
- no permit is left in force, and
- every switch ends in its normal position.

An unloaded line or transformer draws no current. So an isolating switch may switch one, unless the instructor forbids it with an `only when` rule.

### Starting from the switches as found
A rehearsal starts in normal service, unless the plan says how switches were found:

    found closed TIE G1 G2
    found open CB1 CB2 D1 D2

Each line names one or more switches, of any kind, and every other switch starts in its normal position. A plan may have several of these lines, in any order, before its first step and its `return`, and they may name a switch only once. They aren't steps, so they have no number or row, `[` doesn't take a step past them, and a return that wasn't written doesn't undo them. "Back in service" still asks for the normal positions, so write the steps that put those switches back.

If any switch was found off normal, the first row is "As found", and its details list those switches. Nothing moves there, so a customer with no supply is "Still without supply". A rule that the positions break is a problem at that row.

A plan whose switches are found connecting a source to ground is refused on loading, with the path.

### Permits to work
A permit hands parts over to a crew, from its `issue` to its `cancel`. So a plan can have several jobs, in turn or at once, on either side of `return`.

    issue P1 on T1 CB1
    cancel P1

Its name is any one word, and may be used again once it's canceled. Permits may overlap. A return that wasn't written undoes each `issue` with a `cancel`, unless a later line cancels that name, and it never issues a permit.

**To be issued,** a permit needs each of its parts isolated and grounded, and a switch on both of its sides. A part whose only rule for work is `isolate X for work` needs no ground. If any part isn't ready, the whole permit is refused.

**While it's in force,** a step is stopped if it would move a switch that the permit covers, end a covered part's isolation, even behind an open breaker, or leave one without the ground that it needs. Any other step is allowed, such as opening a spare ground.

Each row's details list the permits in force. On the diagram, a covered part keeps its color, and is underlined and starred, as in `*T1*` and `□*CB1`. A stuck breaker keeps its `!` in place of the star.

## Writing a model
A model is a text file that names the parts, says which switches are normally open, gives the instructor's rules and draws the substation.

```
title Farm feeder
source   Grid
breaker  CB
isolator D
line     L1
ground   G
customer Farm
open G    # In normal service. Every other switch is closed.

rule isolate and ground L1 for work
rule isolate before grounding

diagram
  "11 kV"
[Grid]-[CB]-[D]-+-[L1]-[Farm]
                [G]
```
The kinds are `source`, `customer`, `line`, `transformer`, `bus`, `breaker`, `isolator` and `ground`, each followed by any number of names. Above the drawing, a `#` begins a comment, even in the title, so `title Riverside #2` shows as "Riverside".

All that follows `diagram` is the drawing, and that's also the wiring. `-` and `|` are wires, `+` joins whatever leads to it on any side, `-|-` crosses without touching, and quotes hold a caption.

**Some neighboring marks don't join.** A `|` joins only what's above and below it, and a `-` only what's to its left and right. So these aren't joined:
- a name, a `+` or another wire that's beside a `|`, as in `|[L1]`. A tap needs a `+`, as in `+[L1]`,
- a name, a `+` or another wire that's above or below a `-`,
- two names, one above the other, and
- marks that meet only at a corner.

A model is refused if a named part would reach no source even with every switch closed, as in "line 10: L1 isn't wired to any source". **A missed join isn't caught if the part is also fed another way.**

**A transformer needs a grounding switch on each side.** A ground holds along wires, buses, lines and closed isolating switches. It doesn't count through a breaker, even a closed or stuck one, or through a transformer or a customer. A transformer, a customer or a closed breaker is itself grounded only when every wire that touches it is.

An instructor can set these rules:

| After `rule` | It's broken when |
|-|-|
| `keep Farm supplied`, `keep all customers supplied` | the customer has no supply |
| `never connect North to South` | a closed path joins the two |
| `isolate before grounding` | a grounding switch is closed on something that isn't isolated |
| `open D only when CB is open`, or with `close`, `move` and `is closed` | the step comes while the other switch stands the other way |
| `isolate L1 for work`, `isolate and ground L1 for work` | that isn't so when the return to service begins, and no permit on L1 came into force before then |
| `permit before work` | a part has a rule for work, and no permit on it came into force before the return |

## Saving and loading
`w` writes the plan to its file, and `l` loads the file again, so you can keep it open in an editor. Stuck marks aren't saved.

If the plan isn't saved, its panel's title is "Plan (w to save)", and `l` and `q` ask first. `d` discards your changes, and Escape goes back. Ctrl-C quits without asking.

`u` takes back a load, but a load that leaves the plan as it was takes no undo. There's no redo, so once you've undone a load, the file may have the only copy of that plan. Saving an unsaved plan then asks before it replaces the one in the file, and `y` says yes. It goes on asking until a save or a load succeeds.

A file that has changed since it was last read is never written over. After that refusal, or if the disk fails a save that had something new to write, the plan counts as unsaved until a save or a load succeeds, even if you undo your changes. A saved plan still counts as saved after a load that fails, or after the disk fails a save that had nothing new to write.

## What's proved
Stet's prover has checked that the statements below hold for any circuit, plan and stuck breakers. Reading models and plans from their files and drawing the screen are only tested, as the table below says.

**Models**
- A model loads only if a source would reach each of its named parts, with every switch closed.

**Steps**
- A rehearsal starts with each switch where a `found` line puts it, and every other in its normal position. No plan that's accepted has a switch found both open and closed.
- Each step gets one row, in order, and a `found` line gets none. A return that wasn't written undoes just the steps, from last to first. It cancels each permit that no later line cancels, and issues none.
- A source is never connected to ground, at the start or after any step.
- An `open` or a `close` moves its switch, unless the switch is already in place, it's stuck, the step would connect a source to ground, or a permit stops the step. The first of those four reasons that applies is the step's first problem. A step that's stopped for grounding a source comes with a real path from a source to ground.
- A step moves no switch but its own, and a stuck breaker never leaves the position that it's stuck in.

**Live, isolated and grounded**
- A part is live exactly when a closed path reaches it from a source. It's isolated exactly when none would, even with every breaker closed.
- A part that isn't live is grounded exactly when a closed path reaches it from a closed grounding switch, through no breaker, transformer or customer. A transformer, a customer or a closed breaker needs such a path to each of its wires.
- Each of the five conditions in the legend has the right label, and its own color and stroke for a straight wire. Only "isolated and grounded" is green.
- Rules for work and permits go by these same meanings. Work on a switch counts each of its sides.

**Permits**
- A part is ready for a permit when it's isolated and grounded. It needs no ground if its only rule for work is to isolate it.
- A permit comes into force exactly when all its parts are ready and its name isn't already in force. It stays in force until that name is canceled, and no longer.
- For all that time, its parts stay ready, and no switch that it covers moves. It stops a step for no other reason.

**Supply and the verdict**
- Each step lists exactly the customers who were live before it and aren't after it. Nobody is listed as losing supply at the first row.
- A row is marked `✗` if it lists a problem of its own, or else `!` if anyone loses supply there.
- The verdict is "The plan passes" exactly when the plan meets all that's listed under "Writing a plan". But whether an isolating switch makes or breaks current is only tested. Just one piece of that is proved: finding out whether buses and other closed switches alone join its two sides, and so bypass it.

**Changing the plan**
- A step that's moved changes places with the next step in that direction, or with `return`. No line of the plan is lost, and no other line moves.
- After any move, undo, load or stuck mark, the rows are those of the current plan and stuck breakers.
- Marking a breaker as stuck changes neither the plan nor another breaker's mark. Moving a step or loading the plan keeps every mark.
- Just after a save is refused because the file has changed, no plan counts as saved. That this lasts until a save or a load succeeds is only tested.

### What's only tested
The jobs in this table aren't proved. Many of their tests make up random exercises, and compare the program with a slow rehearsal that lists every path.

| Only tested | How, in src/ |
|-|-|
| Which marks in a drawing touch. The circuit is proved to have just the parts and links that were found there | wiring.tests reads random drawings in a second way, and yards.tests draws random substations and reads them back |
| That a model whose parts are all wired to sources does load, and which part and line a refusal names | wiring.tests and yards.tests, on random drawings and substations |
| Reading kinds, normal positions, rules, `found` lines and steps from their text | agreement.tests gives the program random exercises as text, and compares each row with the slow rehearsal. statement.tests tries every line ending, and plan.tests each kind of mistake |
| That a plan is refused for grounding a source only if it does, the first row's title, and the list of what was found off normal | agreement.tests and screen.tests, with switches found at random |
| Whether an isolating switch carries current. The proof of the verdict takes this answer on trust | current.tests and agreement.tests try every path, move the taps along each busbar, and check that a switch which changes anyone's supply is under load |
| That a plan which fails has each of its problems listed and counted once, at the right row. So a `✓` on a row of such a plan isn't proved to mean that the step is right | agreement.tests and screen.tests |
| The words for each problem, and each path but one from a source to ground. That includes the path to a ground that doesn't count, and the part that's named on it | agreement.tests, which also asks for work on every part of random substations |
| Which permit, part and reason a stopped step names, and the number and order of a permit's refusals | permits.tests, and agreement.tests on random plans with permits |
| That the screen puts the verdict, marks, permits, labels, colors and paths where they belong, and what the keys do | screen.tests checks each screen of random exercises, keys.tests presses the keys, view.tests reads the verdict in narrow windows, and dialogs.tests chooses breakers in short ones |
| Saving, loading and undo, and when a question comes first | saving.tests answers each question, app.tests compares the plan with a plain list and retries failed saves, saving_at_random.tests presses keys at random while an editor rewrites the file, and plan_file.tests fails the disk and races several saves |

The proofs don't show that the program never panics or hangs. They share three short definitions with the code, `End.is_at`, `Circuit.kind` and `Positions.at`, which the slow rehearsal doesn't use.

## The code in src/
| Files that end in .stet | What they do |
|-|-|
| statement, mistake, drawing, model, rule_reader, plan, plan_file | Read models and plans, and write plans |
| circuit, paths, survey, supply, current | Work out what's joined to what |
| worksite | Says whether a part is ready for work |
| switching, rules, permits, finding, rehearsal | Carry out the steps, and judge them |
| rehearsal_spec | Defines the terms of the rehearsal's claims |
| saving | Says when a plan counts as saved, and when to ask before losing one |
| main, app, keys, view, dialogs, diagram_panel, diagram, viewport | Draw the screen, and read the keys |

Most modules have their tests beside them, under the same name. These are the rest:

| Files that end in .tests | What they hold |
|-|-|
| view_grounds, view_permits, view_as_found | What the screen shows for grounds, permits and `found` lines |
| samples, desk | Shared models and steps, and a way to press keys with no terminal |
| yards, drills | Random substations, and random exercises on them |
| slow_rehearsal | The slow rehearsal of an exercise, which shares no code with the program |
| agreement, screen | Comparisons of the program's rows and screens with the slow rehearsal |
| by_hand, wiring, saving_at_random | Smaller slow models: of Riverside, of reading a drawing, and of saving |
| readme | The example on this page |

To check a change, run `stet prove --thorough` and then `stet test --thorough --scripts`. The scripts in test/ type into the built program.
