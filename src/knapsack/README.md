# The knapsack
These modules pick at most one offer for each file, to save the most within a budget of time and bytes. They know nothing of hashed files, and import nothing from the rest of the program. Here a *file* is just a list of offers, and an *offer* is a time, some bytes and a saving.

The way in is ../planner.stet. It turns each file's possible rebuilds into offers, and turns the `Choice` that comes back into a `Plan`. Each module here is called by the one that it's listed under:

    ../planner.stet
      musts.stet           Draft     recasts the offers, so that each must file is sure to get one
        feasibility.stet   find_way  finds some way to fit the must files, as a choice to start from
        knapsack.stet      Solver    improves on that in a narrow pass, and then in a wide one
          prices.stet      Ceilings  bounds what the files that are still to come could save
          beam.stet        Beam      keeps a pass's most promising partial choices, a file at a time
            beam/          Turn      extends them by one file, with a Menu and a Coding
              screen.stet  Screen    drops most of the beaten extensions at a glance
              stairs.stet  admitted  drops the rest

`Draft.new` runs as far as the narrow pass, whose answer is `first_choice`. `final_choice` runs the wide pass if the narrow one may have missed something, and says how much may still have been missed.

They share these:

| Module | What it has |
|-|-|
| offer.stet | `Offer`, `FileOffers`, and `unbeaten`, which the search for layouts uses too |
| budget.stet | `Budget` |
| choices.stet | What counts as a choice, and the most that one can save. Only claims and proofs use it |
| proofs/ | Each module's lemmas, under its own name |

The tests compare them with exhaustive.tests, which tries every choice, and with the slow versions in plain_knapsack.tests and plain_prices.tests.
