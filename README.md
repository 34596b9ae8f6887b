# causes

A Stet package that draws cases from a network of conditional probability tables, also known as a
discrete Bayesian network. You give it the tables, random numbers, and any values that you observed
or forced. It gives you cases, estimated chances, and the effective number of samples behind each.

Add it to your project with `stet add DIR local/causes`, where DIR is this folder. It needs no
permissions.

```stet
import random

import local/causes { Network, Scenario, Variable }

fn main() {
  network = Network([
    Variable { name: "fan", states: ["fine", "broken"], table: [[0.9, 0.1]] },
    Variable {
      name: "alarm",
      states: ["quiet", "ringing"],
      parents: ["fan"],
      table: [[0.95, 0.05], [0.1, 0.9]],  // One row for a fine fan, and one for a broken fan.
    },
  ])

  var rng = random.new(1)

  // Hearing the alarm makes a broken fan likely. The exact chance is 2/3.
  heard = Scenario(network, observed: [("alarm", "ringing")])
  sample = causes.weighted(heard, 100_000, () => rng.float())
  broken = sample.estimate("fan", "broken")
  Console.print("{broken.chance.to_fixed(2)}, worth {broken.effective_size.to_fixed(0)} samples")
  Console.print("{sample.typical_case()}")  // fan=broken, alarm=ringing

  // Setting it off yourself leaves the chance at 0.1.
  set_off = Scenario(network, forced: [("alarm", "ringing")])
  (chain, warning) = causes.gibbs(set_off, 100_000, () => rng.float())
  if warning is some(trap) { Log.line("{trap}") }
  Console.print(chain.estimate("fan", "broken").chance.to_fixed(2))
  Console.print("{chain.cases[0]}")  // fan=fine, alarm=ringing
}
```

demo/main.stet compares all three methods. Build it with `stet build demo/main.stet -o tmp/demo`.

## Tables
Variables can be listed in any order. A table has a row for each combination of the parents' states,
with the last parent changing fastest, and a row has a chance for each state. It has to add up to 1
within a millionth. For rounded tables, write `Network(variables, tolerance: 0.01)`.

## Drawing cases
`random` is a closure that returns numbers that are at least 0 and less than 1. If it fails, as one
that reads from a list might, so does the call.

| Call | What it does | When it suits |
|-|-|-|
| `forward(scenario, attempts, random)` | Draws whole cases, and keeps those that agree with the evidence. | There's no evidence, or it's common. |
| `weighted(scenario, attempts, random)` | Fills in the evidence, and weights each case by how likely it makes that. Impossible cases are left out. | The evidence is rare, but its causes aren't. |
| `gibbs(scenario, count, random, options)` | Makes each case from the last, by redrawing one variable or group at a time given its neighbors. | There's a lot of evidence, or its cause is rare. But rare causes that compete to explain it share a group, and no unknown cause has many unobserved effects that lead to evidence. |

A variable is *free* if you neither observed nor forced it. It's also *loose* if no observed
variable can be reached from it by going from parent to child, without entering a forced variable.
In each case of a chain, a loose variable is drawn afresh by its table, given its parents in that
case. The other free variables are redrawn as if the loose ones weren't there, so loose variables
never hold a chain in place.

`gibbs` returns a warning beside its sample if a table in use has a zero. A chain may then be unable
to reach some possible cases, and its estimates can be wrong however long it runs.
`trap_warning(scenario)` tells you that in advance. For the warning alone, an entry under 10^-15,
such as 1 − 0.7 − 0.3, counts as a zero. It's a positive chance for everything else. The warning is
the same whatever the groups, since they needn't cure every trap.

You can leave out `options`, or pass a `ChainOptions`:

| Option | Default | Meaning |
|-|-|-|
| `burn_in` | 1,000 | Sweeps that are thrown away at first. A sweep redraws each group once, and then each free variable that's in no group. |
| `sweeps_per_case` | 1 | Sweeps for each case that's kept. |
| `start` | `[]` | States to begin in, as in `[("fan", "broken")]`. A search finds the rest. |
| `start_attempts` | 1,000 | Dead ends after which that search gives up. Within the limit below, it only ever gives up if this is 1. |
| `groups` | `[]` | Variables to redraw together, as in `[["f", "g"], ["g", "h"]]`. |

## When a chain is sure to start
No search can settle every network, so there's one limit: **your knots have at most 10,000,000
combinations of states in all.** Within it, and with the default `start_attempts`, a chain starts if
your evidence is possible, and fails with `ImpossibleValues` if it isn't. That's so for any random
numbers, and any order of listing the variables. To check your scenario:
1. Take the tables that have a zero, apart from those of forced and loose variables. A variable
   that you name in `start` counts as observed here.
2. For each of those tables, draw a line between every two free variables among its own and its
   parents.
3. Lines are in the same *knot* if some loop passes along both, without passing any variable twice.
   A line that's on no loop is a knot by itself. So two knots share at most one variable.
4. For each knot, multiply its variables' numbers of states. Then add those up.

| Scenario | Its knots | Combinations |
|-|-|-|
| No table has a zero. | None. | 0 |
| Each of 100 machines has three yes/no variables, which an exact check ties to the month. | One for each machine, with the month. | 100 × 12 × 8 = 9,600 |
| An order ships on the day that it's placed, and you observe whether it's late. | The two days. | 365 × 365 = 133,225 |
| Four delays of 0 to 9 minutes have an exact total. That and one of 120 due times give the arrival, and you observe how late it is. | The delays with the total, and the total with the two times. | 10,000 × 37 + 37 × 120 × 120 = 902,800 |

Each of those starts, or is refused, in under a second. At the limit, one knot of 23 yes/no
variables and 300 tables takes about 2 seconds and 100 MB, and more tables take longer. 100,000 of
the machines take about 8 seconds.

Beyond the limit, most chains still start promptly. But one may fail with `NoCaseFound` whether or
not the evidence is possible, and may take minutes to do so. Naming a few of a large knot's
variables in `start` can bring it within the limit.

## Groups
Say that faults f and g each have a chance of 0.00001, and either would explain four symptoms that
you observe. An outage has a chance of 0.8 with f and 0.1 without, so its exact chance is 0.45. To
get from f to g one variable at a time, a chain has to pass through both faults or neither, so it
typically stays with f and says 0.80. Redrawing them together takes it there in one step:

```stet fragment
groups = causes.suggest_groups(scenario)  // [["f", "g"]]
(chain, _) = causes.gibbs(scenario, 10_000, () => rng.float(), causes.ChainOptions { groups })
f = chain.estimate("f", "yes")            // About 0.5, worth over 5,000 samples.
outage = chain.estimate("outage", "yes")  // About 0.45.
```

A group's *members* are the variables that it names, apart from observed, forced and loose ones, so
one list can serve many scenarios. A repeated name counts once. A group with fewer than two members
is ignored, though its names still have to be known. Any other can have up to 65,536 combinations of
states, possible or not. The first bad group is refused, before any random number is used.

A sweep redraws the groups in the order given. A group's members all get their states at once, by
their exact joint chances given the other variables, as if the loose ones weren't there. Groups may
overlap, and a shared member is redrawn with each. They change how freely a chain moves, and never
the chances that it draws by. If one group has all the free variables that aren't loose, the cases
are independent and follow the exact chances, even with zeros in the tables.

`suggest_groups(scenario)` returns a `List<List<Text>>` that you can read, edit or pass straight on.
It uses no random numbers, and always gives a scenario the same groups in the same order:
1. Each variable that's neither forced nor loose has a *family*: itself and its parents, keeping
   only the free ones.
2. A family with at most 256 combinations of states is a candidate. For a larger one, each pair of
   its members is a candidate instead.
3. Candidates with fewer than two members or over 256 combinations are dropped. Then so are repeats,
   and any that lies wholly inside another.

**What groups cost.** For every combination of a group's states, a redraw reads an entry from the
table of each member, and of each of their children that's neither forced nor loose. So each yes/no
member that you add at least doubles its time, while the rest of the network adds nothing. With a
sensor for each fault, a group of 8 faults takes about 0.02 ms a sweep. One of 16 takes about 10 ms,
or two minutes for 10,000 cases and the default burn-in. Suggested groups cost little where they
don't overlap: for 5,000 copies of f and g, finding them and making 200 sweeps takes 0.3 seconds,
against 0.2 without. Where each variable has three states and three parents, they can make a chain
about 30 times as slow.

## Reading a sample
| Call | What it gives |
|-|-|
| `sample.estimate(variable, state)` | An `Estimate`, with a `chance` and an `effective_size`. |
| `sample.estimate_each(variable)` | Each state's name and estimate. |
| `sample.estimate_joint([(variable, state), …])` | The estimate that all of these hold together. |
| `sample.typical_case()` | One case, in which each variable has its likeliest state. It fails if the tables rule that out. |
| `sample.cases` | The cases. Each has `state(variable)`, and a `weight` that's 1 for the heaviest. |

For `forward`, the effective size is the number of cases that were kept. For `gibbs` it comes from
the autocorrelation of the event that you ask about. If that never changed, it's 1, since the chain
may be stuck, unless the observed and forced values settle the event.

For `weighted`, it's at most Kish's size, (Σw)² / Σw², which says how even the weights are. Each
estimate gets its own, by the first rule that fits:
- If nothing is observed, or the observed and forced values settle the event, it's Kish's.
- If the event holds in every case or in none, it's 1.
- Otherwise it's the smaller of Kish's and p(1 − p)(Σw)² / Σw²(h − p)². Here p is the estimate, w is
  a case's weight, and h is 1 where the event holds and 0 elsewhere. Where the cases on one side are
  so light that p rounds to 0 or 1, it's Kish's.

## The typical case
A variable's *likeliest* state is the one with the greatest total weight over the sample's cases. A
state ties for the lead if its total falls short of the greatest by at most a billionth of the
greatest, and the first declared of those wins. The typical case has all of the winners, and a
weight of 1. It needn't have been drawn, and finding it uses no random numbers.

Each state wins by itself, so together they can be unlikely, or even impossible. Say that an alarm
rings exactly when any of three equally rare faults is there, and you observe it ringing. Each fault
has a chance of about 1/3, so the likeliest states are a ringing alarm with no fault. You never get
a case that your tables rule out, so `typical_case()` fails with `NoTypicalCase`, which names the
alarm and its state. The estimates still work. That takes a zero in the table of a variable that
wasn't forced. If a false alarm has any chance at all, you get the alarm with no fault.

## When an estimate misleads
A small effective size is a reason for doubt, but a large one doesn't show that an estimate is good.
When causes are rare, don't work out an error bar from the one that `weighted` or `gibbs` gives.

**A weighted size only knows the cases that were drawn.** Say that a fault has a chance of 0.001,
and you observe a sensor that trips with a chance of 0.95 if it's there and 0.05 if not. Of 10,000
weighted cases, about 10 have the fault. Its effective size averages about 550, which matches how
far its estimates scatter. But a rarer fault may never be drawn, even if your evidence makes it
nearly certain. Its estimate is then 0 with a size of 1, while its effects can get wrong estimates
with large sizes, as the outage does below.

**A chain can stay with one explanation, with no warning.** Take the faults f and g above, whose
outage has an exact chance of 0.45. Without a group, a typical chain of 10,000 cases never leaves f.
It says 0.80 with an effective size of about 9,500, since the outage itself keeps changing. Other
random numbers usually give the same answer. `weighted` usually draws neither fault, and says 0.10
with an effective size of 10,000.

**A chain can be stuck even if nothing is rare.** Say that half of your customers are parents, and
each of 20 habits has a chance of 0.9 for a parent and 0.1 for anyone else. You observe a weak clue
to each habit, with a chance of 0.55 if it's there and 0.45 if not, and only the first ten say yes.
The first habit's exact chance is 0.52. But the habits and their cause hold each other in place, so
a typical chain of 10,000 cases says 0.92 or 0.12, with an effective size of over 7,000 and no
warning. `forward` would seldom draw that evidence, but `weighted` gets this right. Without the
clues the habits are loose, and a chain gets them right too.

**The suggested groups don't free every chain.** Each comes from a single table, so they can't help
where more variables than that have to change at once.
- The habits with clues get a group for each habit and its cause. The other 19 habits still hold the
  cause in place, and a typical chain says 0.92 or 0.12 as before, with no warning.
- Say that a surge, with a chance of 10^-10, would explain two symptoms, and two faults of 0.00001
  would explain one each. The surge's exact chance is 0.5. But it's only grouped with one fault at a
  time, so in a typical chain it never changes, and there's no warning.
- If b is an exact copy of a, and c of b, and c leads to evidence, the groups {a, b} and {b, c} can
  never change any of them. That does give the warning.

In the last two, a group of your own with all three gets it right. Look out too for a family with
over 256 combinations, which only gets pairs, and not even those where a pair has over 256.

To look for a stuck chain, `start` one from each cause that you suspect, and see whether they agree.
For f and g without a group, they say 0.80 and 0.10. Ask about the causes too, since one that never
changed has an effective size of 1. Neither check can show that nothing was missed.

A tiny chance of 10^-15 or more can hold a chain as a zero does, and gives no warning. A chance
under about 10^-16 is finer than the random numbers, and may never be drawn at all.

## Failures
| Failure | Cause |
|-|-|
| `InvalidVariable` | A bad table, a repeated or missing name, or a cycle. |
| `UnknownName` | The network has no such variable or state. |
| `Conflict` | A variable was given two different states. |
| `BadRandomNumber` | `random` gave a number that's out of range. |
| `NoCaseFound` | No attempt agreed with the evidence, which is impossible or needs more attempts. With the default options, `gibbs` only says this beyond its limit. |
| `ImpossibleValues` | `gibbs` showed that the tables rule out the evidence or the start. |
| `GroupTooLarge` | A group's members, which it names, have over 65,536 combinations of states. |
| `NoTypicalCase` | A variable's likeliest state has no chance when its parents are in theirs. |

## Size and speed
A network's scenarios, samples and cases all share its tables. For 1,000 variables, a program that
keeps 2,000 scenarios, or a case from each of them, takes about 20 MB. That sharing keeps a
network from being a `const`, though its list of variables can be one.

A sample keeps its cases in memory, at 8 bytes for each variable. In bench/main.stet, 100,000 cases
of 1,000 variables take 800 MB, and about 3 seconds by `weighted` or 8 by `gibbs`. Most of those
variables are loose, and a chain with none takes about 20. Each estimate reads every case, so
`estimate_each` takes about 7 seconds for 10,000 states and 100,000 cases. `typical_case` adds up
all of the states in one pass, and takes under a millisecond there, or 0.2 seconds in the benchmark.

## What's proved
No proof says that a call finishes without a panic, that it finds a case, that a chain moves, that
an estimate is right or that a case prints correctly. Those are only tested.

These are proved of networks and scenarios:
- A network has just the variables that you gave it. Each of their rows has a chance for each state,
  none of them negative, and adds up to 1 within the tolerance, give or take the rounding of floats.
- A scenario is refused exactly when a name is unknown or a variable is given two different states.
- A variable counts as forced exactly when you forced it, and as free exactly when you didn't name
  it. That forcing it has no effect on how its causes are drawn is only tested.
- Each suggested group has two or more names, all known, with at most 256 combinations of states. A
  chain never refuses a scenario's suggested groups. That they're the right ones is only tested.

The rest hold for every call that returns a sample, whatever the tables, the groups and the random
numbers are. The proofs take those numbers from a closure that reads an arbitrary list
(proved.stet).
- Every case has each value that was observed or forced.
- In every case, each variable that wasn't forced has a state to which its table gives a positive
  chance, given its parents. For `gibbs`, this relies on the chain's start allowing the observed
  values, which is checked on every call.
- A weighted case's weight is the product of the observed values' chances in your tables, divided by
  the heaviest case's. A forced or free variable's table adds nothing to it. The proof is of that
  formula, worked out in logarithms. That its rounding is small is only tested.
- The cases of `forward` and `gibbs` all have a weight of 1.
- If you only force values, each method returns as many cases as you asked for, all of weight 1.
- `gibbs` returns as many cases as you asked for. It and `trap_warning` give a warning exactly when
  a variable that wasn't forced has an entry under 10^-15 in its table, and the warning names just
  those variables.
- The variables that a chain finds to be loose are exactly the free ones whose children are all
  loose or forced. That it then draws them by the right chances is only tested.
- An event only counts as settled by the observed and forced values if it holds in all possible
  cases or in none. The effective size that it then gets is only tested.
- A typical case has a weight of 1, and each value that was observed or forced. Every other variable
  has the first state whose total weight in the sample is within a billionth of the greatest. The
  proof is of exact totals of the cases' weights, each rounded down to a multiple of 2^-62. That the
  weights are accurate enough for an exact tie to count as one is only tested.
- Every call checks that the typical case is possible, and refuses it only if your tables rule it
  out.

## What's only tested
- Each state is drawn by the right chance. On random networks with rare chances, each method's draws
  are compared one by one with a plain model's, down to a chance of 10^-10. For `forward`, that's
  without evidence. For `gibbs`, it's both without groups and with random ones.
- One group of all the variables gives independent cases by the exact chances, on random networks
  with zeros.
- The suggested groups are those of the three steps, by a plain model on random networks. A group
  that's too large or has an unknown name is refused before any random number is used.
- For 5,000 pairs of rival faults, suggesting groups takes at most five times as long as building
  the network, and a chain with them at most five times as long as one without.
- Estimates come close to the exact chances, with observed and forced values. All three methods are
  compared with a listing of every case, on random networks of up to five variables whose chances
  are mild or zero, and with the exact chance of one rare fault. Chains with a warning are left out.
- A chain's estimates stay close when a dozen tightly tied loose variables are added to such a
  network without zeros.
- On those random networks, estimates are within five standard errors, going by their effective
  sizes. On two small networks where a chain moves among all of its cases, its size matches how far
  its estimates scatter. For a dozen random faults with a sensor each, a weighted size doesn't
  promise much less scatter than there is. Neither is so in general, and the examples under "When an
  estimate misleads" are tests too.
- An estimate is its cases' share of the weight, and its effective size is between 1 and the number
  of cases. A weighted size follows its rules, and is from 1 to Kish's, even where some weights
  round to 0.
- A forced variable's table has no effect on which cases are drawn, a rounded row acts as if it were
  scaled, and the same numbers give the same cases.
- Good networks are accepted. A cycle, a wrong number of rows or a bad random number is refused.
- A chain follows each of its options, and only gives `ImpossibleValues` when no case is possible.
- Finding a chain's start takes at most ten times as long as building the network, for a year of
  daily variables with 200 states each.
- Keeping scenarios, samples, cases or copies of a network doesn't copy its tables.
- Asking again gives the same typical case. For 10,000 states and 100,000 cases, finding it takes at
  most as long as 100 estimates.
- Within the limit, a chain starts exactly when the evidence is possible, and otherwise gives
  `ImpossibleValues`. That's tried on random networks of one knot and of many, in random orders, and
  even with numbers that never change. The examples of the limit each take under five seconds, and
  so does a knot that's just within it.
- Calls finish without a panic, and find cases when the evidence is possible and not too rare. Even
  beyond the limit, a chain starts from rare evidence in a few dozen small, separate parts.
- The example at the top proves and runs in a project that imports this one.
