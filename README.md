# causes

This Stet package answers questions such as "the alarm is ringing, so how likely is a broken fan?"
You describe faults, symptoms or habits as variables, each with a table of its chances given a few
parents. That's known as a discrete Bayesian network. The package draws cases that agree with what
you observed or forced, and estimates chances from them.

## An example
Add the package to your project with `stet add DIR local/causes`, where DIR is this folder. It needs
no permissions. Then save this as src/main.stet, and run `stet run src/main.stet`.

```stet
import random

import local/causes { Network, Scenario, Variable }

fn main() {
  network = Network([
    Variable { name: "fan", states: ["fine", "broken"], table: [[0.9, 0.1]] },
    Variable {
      name: "alarm",
      states: ["quiet", "ringing"],
      parents: ["fan"],
      table: [[0.95, 0.05], [0.1, 0.9]],  // One row for a fine fan, and one for a broken fan.
    },
  ])

  var rng = random.new(1)

  // Hearing the alarm makes a broken fan likely. The exact chance is 2/3.
  heard = Scenario(network, observed: [("alarm", "ringing")])
  sample = causes.weighted(heard, 100_000, () => rng.float())
  broken = sample.estimate("fan", "broken")
  Console.print("{broken.chance.to_fixed(2)}, worth {broken.effective_size.to_fixed(0)} samples")
  Console.print("{sample.typical_case()}")

  // Setting it off yourself leaves the chance at 0.1.
  set_off = Scenario(network, forced: [("alarm", "ringing")])
  (chain, warning) = causes.gibbs(set_off, 100_000, () => rng.float())
  if warning is some(trap) { Log.line("{trap}") }
  Console.print(chain.estimate("fan", "broken").chance.to_fixed(2))
  Console.print("{chain.cases[0]}")
}
```

It prints this:

```text
0.66, worth 21819 samples
fan=broken, alarm=ringing
0.10
fan=fine, alarm=ringing
```

There are three ways to draw, which demo/main.stet compares. If your causes are rare, read "When an
answer misleads" before you trust any of them.

| Call | What it does | When it suits |
|-|-|-|
| `forward(scenario, attempts, random)` | It draws whole cases, and keeps those that agree with the evidence. | There's no evidence, or it's common. |
| `weighted(scenario, attempts, random)` | It fills in the evidence, weights each case by how likely it makes that, and leaves out impossible cases. | The evidence is rare, but its causes aren't. |
| `gibbs(scenario, count, random, options)` | It draws a *chain*, making each case from the last by redrawing one variable or group at a time. | There's a lot of evidence, or its cause is rare. |

## What's proved
These hold whatever the tables, groups and random numbers are. The proofs take those numbers from an
arbitrary list, and don't say that a call finishes or finds a case.
- A network has just the variables that you gave it, and each row has a chance for each state. None
  is negative, and they add up to 1 within the tolerance, give or take rounding.
- A scenario is refused exactly when a name is unknown or a variable is given two states. It forces
  and observes just the variables that you named.
- Every case has the observed and forced values, and a positive chance in the table of each variable
  that wasn't forced. For a chain's start and a typical case, that relies on a check at every call.
- A weighted case's weight is the product of the observed values' chances, divided by the heaviest
  case's. The proof is of that formula in logarithms, and its rounding is only tested. Every other
  case has a weight of 1.
- `gibbs` returns as many cases as you asked for, and so do the others if nothing is observed.
- A chain's warning names exactly the unforced variables that have an entry under 10^-15.
- A chain finds exactly the variables that are *loose*, as defined below.
- Each suggested group has two or more known names and at most 256 combinations of states, and a
  chain never refuses its scenario's suggestions.
- An event only counts as settled by your values if it holds in all possible cases or in none.
- A typical case follows the tie rule below, for weights rounded down to multiples of 2^-62. It's
  only refused if your tables rule it out.

## What's only tested
Everything else is only tested, mostly against a plain model on small random networks. That includes
these:
- Each state is drawn by the right chance, down to 10^-10, and forcing a variable has no effect on
  how its causes are drawn.
- Estimates come close to the exact chances where the tables are mild and a chain gives no warning.
  Effective sizes follow their rules, and in simple networks they match how far estimates scatter.
- A chain follows its options, isn't held by loose variables, and starts as promised below.
- The suggested groups are the right ones, and a cycle or a bad group is refused.
- Calls finish without a panic, cases print correctly, and the same numbers give the same cases.
- Tables aren't copied, and starts, suggestions and typical cases stay quick in large networks.

## Tables and random numbers
Variables can be listed in any order. A table has a row for each combination of the parents' states,
with the last parent changing fastest. A row has to add up to 1 within a millionth, and is used as
if it had been scaled to exactly 1. For rounded tables, write `Network(variables, tolerance: 0.01)`.

`random` is a closure that returns numbers that are at least 0 and less than 1. If it fails, so does
the call. A chance under about 10^-16 is finer than those numbers, and may never be drawn.

## Reading a sample
`sample.cases` has the cases, each with `state(variable)` and a `weight`.
`sample.estimate(variable, state)` returns a `chance` and an `effective_size`. `estimate_each` does
that for each state of a variable, and `estimate_joint` for a list of values that hold together.

For `forward`, the effective size is the number of cases that were kept. For `gibbs` it comes from
the autocorrelation of the event that you ask about. If that never changed, it's 1, unless the
observed and forced values settle the event. For `weighted`, the first of these rules that fits
applies, where w is a case's weight:
- If nothing is observed, or your values settle the event, it's Kish's size, (Σw)² / Σw².
- If the event holds in every case or in none, it's 1.
- Otherwise it's the smaller of Kish's and p(1 − p)(Σw)² / Σw²(h − p)². Here p is the estimate, and
  h is 1 where the event holds and 0 elsewhere. If p rounds to 0 or 1, it's Kish's.

`sample.typical_case()` gives each variable the state with the greatest total weight. States that
fall short of the greatest by at most a billionth of it tie, and the first declared of those wins.
Thousands of observed values can round an exact tie apart by more than that, as 6,000 have done. The
typical case needn't have been drawn, and uses no random numbers.

Each state wins by itself, so together they can be unlikely, or even impossible. Then the call fails
with `NoTypicalCase`, though the estimates still work. That's common with exact tables: two dice and
their sum were refused for 85 of 100 seeds.

## Chains
A variable is *free* if you neither observed nor forced it. It's also *loose* if no observed
variable can be reached from it by going from parent to child, without entering a forced variable.
In each case, a loose variable is drawn afresh by its table, and the others are redrawn as if it
weren't there.

`gibbs` returns a warning if an unforced variable's table has a zero, whatever the groups are. The
chain may then be unable to reach some cases, and its estimates can be wrong however long it runs.
`trap_warning(scenario)` tells you that in advance. An entry under 10^-15 counts as a zero for the
warning, and as a positive chance for everything else.

You can leave out `options`, or pass a `ChainOptions`:

| Option | Default | Meaning |
|-|-|-|
| `burn_in` | 1,000 | This many sweeps are thrown away at first. A sweep redraws each group in order, and then each free variable that's in no group. |
| `sweeps_per_case` | 1 | This many sweeps are made for each case that's kept. |
| `start` | `[]` | The chain begins in these states, as in `[("fan", "broken")]`. A search finds the rest. |
| `start_attempts` | 1,000 | The search gives up after this many dead ends. Within the limit below, it only does so if this is 1. |
| `groups` | `[]` | These variables are redrawn together, as in `[["f", "g"], ["g", "h"]]`. |

### Groups
A group's *members* are the variables that it names, once each, apart from observed, forced and
loose ones. They're redrawn at once by their exact joint chances, and groups may overlap. A group
with fewer than two members is ignored, though its names have to be known. Any other can have up to
65,536 combinations of states, possible or not. The first bad group is refused before any random
number is used.

`suggest_groups(scenario)` returns groups that you can edit or pass straight on. It always gives a
scenario the same ones in the same order, by three steps:
1. Each variable that's neither forced nor loose has a *family*, which is itself and its parents.
   Only the free ones are kept.
2. A family with at most 256 combinations of states is a candidate. For a larger one, each pair of
   its members is a candidate instead.
3. Candidates with fewer than two members or over 256 combinations are dropped. Then so are repeats,
   and any that lies wholly inside another.

### When a chain is sure to start
If **your knots have at most 10,000,000 combinations of states in all,** a chain starts when your
evidence is possible, and fails with `ImpossibleValues` when it isn't. That's so for any random
numbers, and any order of listing the variables. To check your scenario:
1. Take the tables that have a zero, apart from those of forced and loose variables. A variable
   that you name in `start` counts as observed here.
2. For each of those tables, draw a line between every two free variables among its own and its
   parents.
3. Lines are in the same *knot* if some loop passes along both, without passing any variable twice.
   A line that's on no loop is a knot by itself.
4. For each knot, multiply its variables' numbers of states. Then add those up.

Say that each of 100 machines has three yes/no variables, which an exact check ties to the month.
Each machine is one knot with the month, so there are 100 × 8 × 12 = 9,600 combinations.

Beyond the limit, most chains still start promptly. But one may take minutes to fail with
`NoCaseFound`, whether or not the evidence is possible. Naming a few of a large knot's variables in
`start` can bring it within the limit.

## When an answer misleads
A small effective size is a reason for doubt, but a large one doesn't show that an estimate is good.
When causes are rare, don't work out an error bar from it. A typical case misleads wherever the
estimates do, and has no size to show it.

**`weighted` only knows the cases that it drew.** If it never draws a rare fault, that gets a chance
of 0 with a size of 1, while its effects can get wrong estimates with large sizes. It can also all
but rule out a nearly certain fault, with a large size for the fault itself. Say that a machine
seldom changes, and its daily sensor says that it's broken for 30 days of 90. Most samples of 10,000
cases give the middle day under 0.01 with a size of over 9,000, where the truth is over 0.999999.

**A chain can stay with one explanation, with no warning.** Say that faults f and g each have a
chance of 0.00001, and either would explain four symptoms. A chain typically never leaves f, so an
outage that f makes likely gets 0.80 in place of 0.45, with a size of about 9,500 in 10,000 cases.
Even with g nine times as likely, 12 of 20 typical cases blamed f. The suggested groups cure both.
Any tiny chance can hold a chain as a zero does. A chain can also start in a rare cause that the
evidence didn't need, and stay there.

**A chain can be stuck even if nothing is rare.** Say that being a parent makes each of 20 habits
far likelier, and you observe a weak clue to each. The habits and their cause hold each other in
place, so a habit with a chance of 0.52 typically gets 0.92 or 0.12, with a large size and no
warning. `weighted` gets this right.

**The suggested groups don't free every chain,** since each comes from one table, and a large family
gets pairs at most. They don't help those habits. Nor can they trade one cause for two that share no
table, or get past two exact copies in a row, though a group of your own with all three can.

To look for a stuck chain, `start` one from each cause that you suspect, and see whether they agree.
Ask about the causes too, since one that never changed has a size of 1. Neither check can show that
nothing was missed.

## Failures
| Failure | Cause |
|-|-|
| `InvalidVariable` | A table is bad, a name is repeated or missing, or there's a cycle. |
| `UnknownName` | The network has no such variable or state. |
| `Conflict` | A variable was given two different states. |
| `BadRandomNumber` | `random` gave a number that's out of range. |
| `NoCaseFound` | No attempt agreed with the evidence, which is impossible or needs more attempts. |
| `ImpossibleValues` | `gibbs` showed that the tables rule out the evidence or the start. |
| `GroupTooLarge` | A group's members, which it names, have too many combinations of states. |
| `NoTypicalCase` | A variable's likeliest state has no chance when its parents are in theirs. It names the variable and that state. |

## Size and speed
- A network's scenarios, samples and cases share its tables, so keeping a case from each of 2,000
  scenarios of 1,000 variables takes about 20 MB. That sharing keeps a `Network` from being a
  `const`. Keep its list of variables in the constant instead, and build the network when you run.
- A sample keeps its cases in memory, at 8 bytes for each variable. Small cases cost more than that:
  ten million of the fan and alarm took 890 MB.
- In bench/main.stet, 100,000 cases of 1,000 variables take about 3 seconds by `weighted` and 8 by
  `gibbs`. Most of those variables are loose, and a chain with none takes about 20.
- Each estimate reads every case, so `estimate_each` takes about 7 seconds for 10,000 states and
  100,000 cases. `typical_case` adds up all of the states in one pass.
- Each yes/no member at least doubles a group's time. A group of 8 faults takes about 0.02 ms a
  sweep, and one of 16 takes about 10 ms.
- Suggested groups cost little where they don't overlap. With three states and three parents for
  each variable, they can make a chain 30 times as slow, and they can cost far more. With 500 habits
  and clues, 1,000 cases took 10 seconds against 0.1.
- A start can take seconds, even within its limit. One knot of 23 yes/no variables and 300 tables
  takes about 2 seconds and 100 MB, and more tables take longer. 100,000 of the machines take about
  8 seconds. A start can also take seconds where 1,000 variables share a parent of 1,000 states.
