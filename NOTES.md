# Notes

## Open questions
- Does any program keep a `Network` in a `const`? Programs should work with no edits, but that one
  can't under rule 15. Stet only shares memory through a counted pointer, which a constant can't
  hold. Rule 15 is kept, so such a program has to keep its list of `Variable`s in the constant, and
  build the network when it runs.

## Rules that must always hold
1. Every case that I get has the values that I observed and the values that I forced.
2. I never get a case that my tables rule out.
3. Forcing a variable tells me nothing about its causes, while observing it does.
4. With enough cases, all three methods come close to the chances that my tables imply, unless I
   was warned of a trap. The limit is that a chance under about 10^-16 is finer than the random
   numbers, and may never be drawn.
5. If a table in use has an entry under 10^-15, I can't get Gibbs cases without also getting the
   warning.
6. The effective number of samples is never more than the number of cases, and it falls when a few
   cases carry most of the weight, or when the event that I ask about holds and fails in long
   stretches of a chain.
7. The same tables, evidence and random numbers give me the same cases.
8. Adding variables that I don't observe, and that lead to nothing that I observe, never holds a
   chain in place.
9. A weighted estimate's effective size is a number from 1 up to Kish's size, however uneven the
   weights are.
10. Groups change how freely a chain moves, and never the chances that it draws by. If one group's
    members are all of the free variables that aren't loose, the cases are independent draws by the
    exact chances, even with zeros in the tables.
11. Rules 1, 2 and 5 hold whatever the groups are.
12. A scenario's suggested groups are never refused for that scenario.
13. The same sample always gives me the same typical case.
14. Asking for the typical case leaves the sample's cases and estimates as they were.
15. The scenarios, samples and cases of one network don't each cost me the memory of its tables.
16. Within README.md's limit, and with the default options for the search, a chain starts whenever
    my evidence is possible, and says that it's impossible whenever it isn't. That's so for any
    random numbers, and any order of listing the variables.
17. States whose total weights differ only by rounding tie in a typical case. A state ties for the
    lead if its total falls short of the greatest by at most a billionth of the greatest, and the
    first declared of those wins.

## Other rules
- A variable that's both forced into a state and observed in it counts as forced.
- A variable can be forced into a state that its table rules out. "Positive probability" means
  positive once the forced variables are cut from their parents.
- A forced variable's table gives no warning. A zero in any other table does, even a loose
  variable's, and even in a row that can't be reached.
- A row that's within the tolerance is used as if it had been scaled to add up to exactly 1.
- Names are compared exactly, so "Yes" isn't "yes".
- A case prints its variables with parents before children, which may not be the order they were
  given in.
- A weighted case that's over 10^323 times lighter than the heaviest is still possible and is still
  returned, but its weight rounds to 0. It still counts in deciding whether an event held in every
  case or in none.
- The observed and forced values settle an event when it names only given values, or contradicts
  one. Its effective size in a chain is then the number of cases. An event that only the tables
  decide, or that contradicts itself, doesn't count as settled.
- A chain's start is drawn by the tables where it can be. After a dead end, the variables that may
  have led to it can give their states equal chances, so a chain may start with a rare cause that
  the evidence didn't need. If the search goes badly, each variable is instead drawn by its table,
  parents first, from the states that a possible case can still have.
- Only an entry of exactly 0 counts as a zero for the limit on a chain's start.
- A chain's start isn't one of its cases. Even with no burn-in, the first comes after a sweep.
- A loose variable that's named in `start` stays loose. Its state there has to be possible, and
  limits where the others can begin, but the first sweep draws it afresh.
- The warning judges an entry as it was given, before its row is scaled.
- A negative entry is refused, however tiny, even a worked-out zero such as 1 - 0.9 - 0.1.
- A variable that's named in `start` is still a member of its groups.
- The groups are checked before `start`, so if both are bad, the failure is the group's.
- A group's members are in the order that it first names them, and `GroupTooLarge` lists them so.
  Another order draws by the same chances, but can give other cases from the same numbers.
- Redrawing a group uses one random number, however many members it has.
- States that tie in the typical case can have slightly different estimates, which aren't rounded
  to match.
- When the tables rule out the likeliest states together, the typical case is refused. No other
  case is given in its place.
- A tie goes to the first state even if that gives `NoTypicalCase` and another wouldn't.
- Only an entry of exactly 0 rules out a typical case. If several tables do, `NoTypicalCase` names
  the first in the order that a case prints.
