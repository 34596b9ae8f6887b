# Reviews

## 2027-01-08, at 641edfb
I called the package from optimized programs of my own, and from a project that imports it.
- On 3,000 random networks of up to seven variables, I compared every method with a listing of all
  cases. They had zeros, observed and forced values, one-state variables and odd names. Chains ran
  with no groups, the suggested ones and one of everything. No estimate, refusal or typical case was
  wrong. With zeros, a chain's estimates were only compared for the group of everything.
- I also tried exact ties, an empty network, family trees of up to 200 blood types, and typical
  cases of 5 million cases, 200,000 variables and 10,000 states. Only the ties went wrong.
- I timed the search for a chain's start, and tried the gaps that README.md and NOTES.md name.

Below, states are "no" and "yes" unless others are given, and a table is its rows' chances of "yes".
A seed is for `random.new`.

### Bugs, worst first
**1. `gibbs` refuses possible evidence once ten small parts share a parent, even one with no
effect.**
- Input: a month has 12 equally likely states, and is declared first. Then come ten of the machines
  of tests/dead_ends.tests, each with these variables in this order:

  | Variable | Parents | Table | Observed |
  |-|-|-|-|
  | fault | month | 0.001 for each month | |
  | a | | 0.99 | |
  | b | | 0.01 | |
  | parity | a, b | 0, 1, 1, 0 | yes |
  | recheck | month, fault, a, b | 0, 1, 1, 0, 1, 0, 0, 1 for each month | no |

- Right: a chain in which every machine has its fault, which is possible in any month. README.md
  says that a chain "starts from rare evidence in a network of many small parts", with a few dead
  ends for each. It excepts variables that are tangled together by zeros, but here no machine's
  states rule out any month, or any state of another machine.
- Got: `NoCaseFound`, for all of the seeds 1 to 20, and for 16 of them with eight machines. Without
  the month as a parent, all 20 start at once. Twenty machines failed for all of three seeds even
  with `start_attempts: 100_000`. Naming a month in `start` got the ten machines started.

**2. `gibbs` takes minutes to refuse impossible evidence about three variables.**
- Input: `ordered` has 365 equally likely days. `shipped` has the same states, and is an exact copy
  of it. `late` has both as parents, is yes exactly when they differ, and is observed as yes. Ask
  for one case, with no burn-in.
- Right: a refusal within seconds. There are only 133,225 pairs of days to look at, and `forward`
  gives up on 100,000 attempts in 0.07 seconds. README.md warns of no such wait.
- Got: `NoCaseFound` after 168 seconds, which doesn't even say that the evidence is impossible. It
  takes 4 seconds with 100 days, and 28 with 200. With 1,000, I stopped it after five minutes.

**3. In a weighted sample, a tie can go to the later state.** This is minor, since both states are
equally likely, but it changes a report's line.
- Input: a fault has the row [0.9, 0.1]. Its sensor has the rows [0.9, 0.1] and [0.1, 0.9], and is
  observed as yes. Draw 100 weighted cases with the seed 2. Ten have the fault.
- Right: "fault=no, sensor=yes". By the tables, 90 weights of 1/9 tie with ten of 1, and README.md
  gives a tie to the first state. By the weights that are returned, "no" is even ahead, since its
  cases each have 0.11111111111111115. NOTES.md does say that totals are added as floats.
- Got: "fault=yes, sensor=yes". Three cases are enough: with a sensor of 0.2, 0.1, one case without
  the fault loses to two with it. Of 90 such ties, made from chances in tenths, 27 went to "yes".

### Known gaps, for the owner to decide
- **A typical case can blame the wrong fault, with no warning and no effective size to show it.**
  Take `two_faults` in tests/networks.tests, with g raised to 0.00009, so that g is nine times as
  likely as f. With 10,000 cases and no groups, 51 of 100 chains said "f=yes, g=no". `weighted`
  blamed neither fault in 44 of 100. README.md only warns of this for estimates.
- **`NoTypicalCase` is common for ordinary tables, and depends on the seed.** Two fair dice and
  their sum, with nothing observed, were refused for 85 of 100 samples of 10,000 forward cases. This
  bears on the open question in NOTES.md.
- **The suggested groups can make a chain about 1,000 times as slow,** where README.md's worst
  example is 30. With its habits and clues, but 2,000 habits, 1,000 cases took 193 seconds against
  0.2. Doubling the habits takes four to five times as long.
- **They still leave those chains stuck, with no warning.** With 20 habits, 11 of 20 chains missed
  the exact chance by over 0.35, with an effective size of over 5,000.
- **The search for a start is slow with thousands of separate parts.** Without the month, 400 of the
  machines above use up the default `start_attempts`. Given more, 2,000 take 6 seconds to start, and
  5,000 take 44.

## 2027-01-08, a second review, at a7650f5
I looked where the first didn't, from optimized programs in a project that imports the package. The
code hasn't changed since, so its three bugs stand. Inputs are written as they are there.
- On 2,000 random networks without zeros, I compared joint estimates with a listing of all cases.
  They had rows that missed 1 by up to 0.4, repeated values, and values both forced and observed.
  Chains had random starts, thinning and overlapping groups. By every method, the errors were as
  large as the effective sizes suggest.
- I read evidence off a known case in 2,100 networks of rare causes and random logic, with up to 40
  variables or 12 states. Every chain started.
- These were right too: a line of 300,000 copies in either order, a cycle of that length, 16 tasks
  sharing a scenario, and proving the package from the project that imports it.
- I measured memory over many scenarios, and the start on sums, clocks and dates.

### Bugs, worst first
**4. Keeping one case from each of many scenarios takes gigabytes.**
- Input: build one network shaped like that of bench/main.stet, with 1,000 variables of three states
  and up to three parents. For each of 2,000 reports, make a `Scenario` of it that observes one
  value, draw 100 weighted cases, and keep only the `typical_case()` in a list.
- Right: about 16 MB more than the network. README.md gives 8 bytes for each variable of a case, and
  no cost for a scenario. The same 2,000 cases from a single scenario take 26 MB in all.
- Got: 5.9 GB, or about 3 MB a case, growing in step with the reports. For a year of daily variables
  with 200 states each, a size that README.md names, just 20 such cases take 5.5 GB, against 0.5
  from a single scenario. At that rate 100 would take 25 GB. I didn't run it out of memory.

**5. `gibbs` works for minutes and then refuses possible evidence about eight variables, depending
on the order that they're listed in.** Unlike in bug 1, the network has just one part, and unlike in
bug 2, the evidence is possible.
- Input: a train is observed to be one minute late. Ask for one case, with no burn-in. The variables
  are in this order:

  | Variable | States | Parents | Chances |
  |-|-|-|-|
  | four delays | 0 to 9 | | 0.9991 for 0, and 0.0001 for each other state |
  | total | 0 to 36 | the delays | exactly their sum |
  | due | 0 to 59 | | all equal |
  | arrived | 0 to 59 | due, total | exactly (due + total) mod 60 |
  | late, observed as 1 | 0 to 59 | due, arrived | exactly (arrived − due) mod 60 |

- Right: a case in which one delay is 1 and the rest are 0, within seconds. `forward` finds 29 in
  100,000 attempts, in 0.02 seconds. README.md says that variables can be listed in any order, that
  `gibbs` suits a rare cause, and that it may need a `start` where "dozens" of variables are tangled.
- Got: `NoCaseFound` after 35 seconds, for six of the seeds 1 to 10, including 1. The other four
  took 5 to 31 seconds. With 120 in place of 60, the seed 1 was refused after 277 seconds. With
  `due` listed first, or named in `start`, all ten seeds start in 0.01 seconds.

### Known gaps, for the owner to decide
- **`weighted` can rule out a fault that's nearly certain, with a large size for the fault itself.**
  README.md says that a missed fault gets a size of 1, and shows a large one only for its effects.
  A machine begins sound, and on each of 90 days switches between sound and broken with a chance of
  0.0001. A daily sensor is right with 0.9, and says broken on just days 31 to 60. The exact chance
  that it's broken on day 45 is 0.999999999. Of 100 samples of 10,000 cases, 89 said under 0.01 with
  a size of over 9,000. Of 100 chains, 95 said under 0.01 too, or 78 with the suggested groups, with
  no warning.
- **A start with "a rare cause that the evidence didn't need" (NOTES.md) can decide the report.**
  Take one machine of bug 1, without the month. Its fault is yes exactly when sabotage (10^-9) or
  wear (0.001) is. A broken seal is an exact copy of sabotage, and its child, a report (0.01, 0.9),
  is observed as no. Sabotage's exact chance is 10^-7, but 68 of 100 chains of 10,000 cases had
  "sabotage=yes" in their typical case. They do give the warning. With the suggested groups, none
  blamed sabotage.
- **Small cases take far more than 8 bytes for each variable.** Ten million forward cases of the fan
  and the alarm took 870 MB, where README.md implies 160.
- **A start can be slow where many variables share a parent with many states.** `when` has n equally
  likely days. Each day's variable is yes exactly when that's the day, or the day before's is yes.
  With the tenth from last observed as no, one case takes 4 seconds for 1,000 days, and 32 for 2,000.
