# Maintaining flowtrace

This page is for someone who will change the package. Read [README.md](README.md) first for what it does, and [NOTES.md](NOTES.md) for the rules that it has to keep.

## The idea

Even mixing gives each node one linear equation. A single network is traced by solving those, a loop at a time, in exact fractions.

In a run, what a store holds gets longer to write with each period. So each period is solved once in short numbers, with the stores' contents left as unknowns. The long numbers are put in only at a few checkpoints, and when someone asks for a blend or a table.

## The words

| Word | What it means |
|-|-|
| thing | Something that's followed through the flow. For blends and tables, each source is a thing. For costs, all the charges together are one. |
| origin | The number that a thing has in the equations. In a run, the first origins stand for what each store holds at a period's start, and the things come after them. Only `Schedule` does that sum. |
| combination | So much of each origin. Until it's solved, it may also have parts of other nodes' flows. |
| injection | Some quantity of an origin that enters the flow at a node. |
| level | How much of each origin there is in one unit of a node's flow. A blend is a level of sources, with their names. |
| site | The flow through a node or along an edge, and whether a source feeds it. |
| end | A destination or a loss. |
| terminal | A source or an end. |
| first, last, stop | Numbers of periods. A caller's span includes `last`, and a range inside the package ends just before `stop`. |
| schedule | A run that has been accepted, with each period booked as a balanced network. |
| solution | One period's levels and its transfer, found without knowing what the stores hold. |
| transfer | What some consecutive periods keep in the stores and send to the ends, in terms of what the stores held at their start. |
| receipts | What each end receives. |
| journal | The opening stock and every period's solution, for one set of things. |
| ledger | A journal, with the stock worked out at some checkpoints. It gives levels and accounts. |
| stride | Some consecutive periods that the ledger takes at once. |
| course, passage | The way of one thing through a whole run, and through one period of it. They exist only in claims. |
| step | What a row is rounded to multiples of. |
| figure, slot, turn | One amount in a row that's being rounded, where it stands in the row, and when it may move. |

## What to read, in order

`stet doc FILE --code` prints a file without its proofs, which is the easier way to read it the first time.

1. **flowtrace.stet** has every public name, and most of the claims. Their terms are defined in src/network.stet and src/run.stet. The other modules below are in src/ too.
2. **One network.** `refusal` and `balance` accept it, and `layout` numbers its nodes and finds its loops. `mixing` writes the equations as `combination`s, and `equations` solves them. `blend`, `allocation` and `charges` turn the levels into answers.
3. **A run.** `stocktaking` accepts it, `period` books each period, and `schedule` holds them all. `solution`, `transfer`, `journal` and `ledger` then build on each other in that order, and give an `account`. `supplies` uses them to follow the sources, and `run_charges` to follow the charges. `strides` has all the guesses about what's cheapest, and can't change an answer.
4. **Rounding.** `Account.rounded` lists a row's figures, and `rounding` moves them. An Allocation is rounded as an Account with no stock. The claims are on those two `rounded` methods.
5. **Numbers.** `fraction` and `whole` do the arithmetic. `ratio` and `amounts` only define terms for claims.

The longer proofs are in src/proofs/, where each file is a part of the module that it names. proofs/found/ is written by `stet prove`, to save long searches.

## Where the tests are

| Place | What's there | What runs it |
|-|-|-|
| A .tests file beside a module | Tests of that module, which can see its private names. | `stet test` |
| tests/ | Tests of the public calls, with the plain models and the generated networks and runs that they use. | `stet test` |
| test/ | Scripts, which are programs that hold large inputs to limits on time and memory. Stet looks for them under this name. | `stet test --scripts` |
| test/support/ | Helpers for the scripts, and examples that the tests share with them. | Nothing runs these alone. |
| slow/ | Checks that take too long for the gate. | You do, as below. |

A model or a spec function stays separate from the code that it checks, however alike they look.

The gate is `stet prove --thorough`, and then `stet test --thorough --scripts`. After changing a proof or one of the README's examples, also run slow/importer.sh, which releases those examples as a user would. After changing src/ledger.stet or src/strides.stet, build and run slow/readings.stet. [TIMINGS.md](TIMINGS.md) has the times to expect.
