# Notes

## Open questions
There are none.

## Rules that must always hold
1. Every case that I get has the values that I observed and the values that I forced, and is one
   that my tables allow, whatever the groups are.
2. Forcing a variable tells me nothing about its causes, while observing it does.
3. With enough cases, all three methods come close to the chances that my tables imply, unless I
   was warned of a trap. The limit is that a chance under about 10^-16 is finer than the random
   numbers, and may never be drawn.
4. If a table in use has an entry under 10^-15, I can't get Gibbs cases without also getting the
   warning, whatever the groups are.
5. The effective number of samples is never more than the number of cases. It falls when a few
   cases carry most of the weight, or when the event that I ask about holds and fails in long
   stretches of a chain. A weighted estimate's is a number from 1 up to Kish's size, however uneven
   the weights are.
6. The same tables, evidence and random numbers give me the same cases. The same sample always
   gives me the same typical case, and asking for it changes neither the cases nor the estimates.
7. Adding variables that I don't observe, and that lead to nothing that I observe, never holds a
   chain in place.
8. Groups change how freely a chain moves, and never the chances that it draws by. If one group's
   members are all of the free variables that aren't loose, the cases are independent draws by the
   exact chances, even with zeros in the tables.
9. A scenario's suggested groups are never refused for that scenario.
10. The scenarios, samples and cases of one network don't each cost me the memory of its tables.
11. Within README.md's limit, and with the default options for the search, a chain starts whenever
    my evidence is possible, and says that it's impossible whenever it isn't. That's so for any
    random numbers, and any order of listing the variables.
12. States whose total weights differ only by rounding tie in a typical case. A state ties for the
    lead if its total falls short of the greatest by at most a billionth of the greatest, and the
    first declared of those wins. The limit is that thousands of observed values can round an exact
    tie apart by more than that.

## Other rules
- Names are compared exactly, so "Yes" isn't "yes".
- A negative entry is refused, however tiny, even a worked-out zero such as 1 - 0.9 - 0.1.
- A variable that's both forced into a state and observed in it counts as forced.
- A variable can be forced into a state that its table rules out. "Positive probability" means
  positive once the forced variables are cut from their parents.
- A case prints its variables with parents before children, which may not be the order they were
  given in.
- The warning judges an entry as it was given, before its row is scaled. It counts a zero even in a
  loose variable's table, and even in a row that can't be reached.
- A weighted case that's over 10^323 times lighter than the heaviest is still possible and is still
  returned, but its weight rounds to 0. It still counts in deciding whether an event held in every
  case or in none.
- The observed and forced values settle an event when it names only given values, or contradicts
  one. Its effective size in a chain is then the number of cases. An event that only the tables
  decide, or that contradicts itself, doesn't count as settled.
- A chain's start is drawn by the tables where it can be. After a dead end, the variables that may
  have led to it can give their states equal chances. If the search goes badly, each variable is
  instead drawn by its table, parents first, from the states that a possible case can still have.
- A chain's start isn't one of its cases. Even with no burn-in, the first comes after a sweep.
- A variable that's named in `start` is still a member of its groups, and a loose one stays loose.
  A loose one's state there has to be possible, and limits where the others can begin, but the
  first sweep draws it afresh.
- The groups are checked before `start`, so if both are bad, the failure is the group's.
- A group's members are in the order that it first names them, and `GroupTooLarge` lists them so.
  Another order draws by the same chances, but can give other cases from the same numbers.
- Redrawing a group uses one random number, however many members it has.
- A tie in the typical case goes to the first state even if that gives `NoTypicalCase` and another
  wouldn't. The states that tie can have slightly different estimates, which aren't rounded to
  match.
- If several tables rule out a typical case, `NoTypicalCase` names the first in the order that a
  case prints.
