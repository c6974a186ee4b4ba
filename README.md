# spoon
Scales a recipe to the cups, spoons and scale that your kitchen owns, and moves the batch size so that eggs stay whole.

Build it with `stet build`, which needs Python 3.11 or later and a C compiler. That writes tmp/main, and beside it the folder main.foreign, which it needs.

    $ tmp/main recipes/pancakes.txt --serves 20 --measures "1 cup, 1/2 cup, 1/3 cup, 1 tbsp, 1 tsp, 1/2 tsp"
    Pancakes
    Makes 18 servings (2 × the recipe)

    egg            2
    flour          3 cups          = 3 × 1 cup
    milk           2 1/2 cups      = 2 × 1 cup, 1 × 1/2 cup
    melted butter  1/3 cup         = 1 × 1/3 cup
    sugar          2 tbsp          = 2 × 1 tbsp
    baking powder  1 tbsp + 2 tsp  = 1 × 1 tbsp, 2 × 1 tsp
    salt           1 tsp           = 1 × 1 tsp

    Compromises:
    - The yield is 10% less than the 20 servings wanted.
    - melted butter: about 11.1% less than this batch calls for (15% allowed).

With no file, it reads standard input. `--nearby 10%` sets how far the yield may be from the servings wanted (35% by default). `--stray 2%` sets how far an ingredient may stray if its line doesn't say (5% by default).

If the yield's denominator, in lowest terms, is above 10, the "Makes" line leads with a rounded figure:

    Makes about 8 servings (exactly 8 1/2268, or 2 1/9072 × the recipe)

That's rounded to one place, with a half going up, and is "under 0.1" if it would be 0. Every rule about the yield goes by the exact figure.

The "Makes" line stays within `--nearby`, even if the scoops really make a batch that's beyond it. So if every ingredient is short, or every one is over, the compromises end with a line such as one of these:

    - Every ingredient is short, so this really makes at most 8 servings.
    - Every ingredient is over, so this really makes at least 10 2/3 servings.

An ingredient's own yield is the number of servings for which its printed amount would be exact. "At most" gives the largest of those, and "at least" the smallest.

It exits with 1 if no nearby batch works, and names any ingredients in the way. 2 means bad input, 3 lost output, and 4 that the search failed. If the search runs out of memory, it stops with 101.

## Never too few
With `--at-least`, the servings in `--serves` are the fewest that you'll accept. `--nearby` still limits how far above them the yield may be, so this allows from 40 to 54 servings. Without `--at-least`, it would make 36.

    $ tmp/main recipes/cookies.txt --serves 40 --at-least --measures "1 cup, 1/2 cup, 1/3 cup, 1/4 cup, 1 tbsp, 1 tsp, 1/2 tsp, 1/4 tsp"
    Makes 48 servings (2 × the recipe)

    flour    4 1/2 cups  = 4 × 1 cup, 1 × 1/2 cup
    butter   2 cups      = 2 × 1 cup
    sugar    1 1/2 cups  = 1 × 1 cup, 1 × 1/2 cup
    eggs     4
    vanilla  2 tsp       = 2 × 1 tsp

    Compromises:
    - The yield is 20% more than the 40 servings wanted.

An ingredient may still stray either way, as far as you allow. But a batch in which every ingredient is short of the servings wanted isn't enough, whatever its "Makes" line would say. You get more scoops or a larger batch instead. If there's no way to make enough within `--nearby`, it exits with 1.

## Your kitchen
`--measures` lists what you scoop with, in `cups`, `tbsp`, `tsp`, `ml` or `l`. Any volume can be scooped with any measure. An amount is printed in ml if all its scoops are of measures in `ml` or `l`, and otherwise in cups and spoons.

Every `--measures` counts, as if they were one list in that order, so `-m "1 cup" -m "1 tsp"` gives you both. Any other option that's given twice keeps its last value.

`--scale "5 g"` says that you own a scale that reads in steps of 5 g. The step is a whole number or a decimal above 0, in `g` or `oz`. With a scale, you may leave out `--measures`. A weighed amount is one or more whole steps, and is printed in the scale's unit.

    $ tmp/main recipes/shortbread.txt --serves 12 --measures "1 cup, 1/4 tsp, 7.5 ml" --scale "5 g"
    Shortbread
    Makes 12 servings (1 1/2 × the recipe)

    flour   360 g      = on the scale
    butter  340 g      = on the scale
    sugar   150 g      = on the scale
    salt    3/4 tsp    = 3 × 1/4 tsp
    milk    22 1/2 ml  = 3 × 7 1/2 ml

    Compromises:
    - butter: about 0.1% less than this batch calls for (5% allowed).

Without a scale, an ingredient that has only a weight can't be measured, so the request is refused.

## Writing a recipe
    # The title is optional.
    title Custard
    serves 4
    3 whole eggs +-10%
    350ml milk
    1/4 cup + 1 tbsp (60 g) sugar ±15%
    ½ tsp vanilla +-50%

An amount is one of these:
- a volume, in `cups`, `tbsp`, `tsp`, `ml` or `l` (1 cup is 16 tbsp, or 48 tsp, and 1 tsp is 5 ml);
- a weight, in `g`, `kg`, `oz` or `lb` (1 oz is 28.35 g, and 1 lb is 16 oz). An `oz` is never a fluid ounce; or
- `whole`, if the ingredient won't divide.

Nothing may stand between a number and its unit, so `8 fl oz milk` and `2 heaped tbsp sugar` are refused, with a list of the units.

Long names such as `grams` or `litres` work too. A weight, `ml` or `l` may touch its number, as in `225g`. Weights can be added, as in `1 lb + 4 oz`, and so can volumes, but not one to the other. Numbers are exact, so a third is 1/3 and not 0.33.

Pasting can change a number, so two forms are refused in any amount of an ingredient, even in a sum or a second amount:
- A fraction above 1 with two or more digits before its slash, as in `11/2 cups`, may have lost a space. Write `1 1/2` or `5 1/2`. `3/2` and `11/16` are fine.
- In grams or millilitres, one to three digits that don't begin with 0, then a point and exactly three digits, as in `1.500 g`, may be thousands. Write `1500` or `1.5`. `0.625 ml` and `1.500 kg` are fine.

Both are read as written in an option, a tolerance or the `serves` line.

`L` after a number always means litres, so `2 L eggs` is 2 litres of egg. For two large ones, write `2 whole L eggs`.

Directly after a weight or a volume, a line may give the same quantity again in parentheses, which isn't printed.
- With one of each kind, as in `1 cup (120 g) flour`, the ingredient may be weighed or scooped. Its range, its note and its own yield come from the amount of the kind that's used. Nothing else turns a weight into a volume, or a volume into a weight.
- With two of a kind, as in `1 cup (250 ml) milk`, only the first counts. The line is refused if the second differs from it by more than 15% of the first.

A line may end with how far its ingredient may stray, as in `+-10%`, `+/-10%` or `±10%`, with no parentheses around it. In `+-` and `+/-`, a typeset minus (U+2212), hyphen or dash (U+2010 to U+2015) counts as `-`. Other dashes in a name stay as written.

The first `whole` after a count is the unit, and not part of the name, so `2 whole wheat tortillas` is printed as "wheat tortillas". To keep the word, write `2 whole whole-wheat tortillas`.

An ingredient's name isn't scaled, so a line such as `1 cup (2 sticks) butter` or `2 whole (100 g) eggs` is refused. A name may only hold a number, in digits or as a fraction such as ½, if that number is:
- directly followed by `%`, as in `2% milk`;
- directly followed by a hyphen and a letter, as in `14-oz can` or `1 1/2-inch cubes`; or
- directly after a letter, as in `V8 juice`.

`1.5` and `1 1/2` each count as one number. Take any other number out, give it a line of its own, or write a size with a hyphen.

An amount that's written like a size or a brand is taken as part of the name, and is printed unscaled. That goes for the 2 in `eggs x2`, and the half cup in `1 cup + 1/2-cup sugar` (write `1 cup + 1/2 cup sugar`). An amount in words, such as "plus one yolk", is printed unscaled too.

## How it chooses
The search is in Python, on its `fractions` module. It tries the servings wanted, the nearest batch that works on each side of them, and the nearest few that are whole servings or half recipes, or that use whole ingredients exactly. If every ingredient of a batch strays the same way, it tries the size that those amounts really make in its place, or the closest that's nearby. It prints the one with the fewest scoops, after a penalty for each compromise. Straying by 5% has to save about one in six of that ingredient's scoops, and missing the servings by 10% about a quarter of them all.

With `--at-least`, it tries no size below the servings wanted, and a size only works if it can be enough. Where the handiest amounts would all be short of the servings wanted, it raises the one ingredient that adds the least effort.

Weighing counts as one scoop. An ingredient that can be weighed or scooped takes the way of less effort, and is weighed if they're equal.

An ordinary recipe takes a fraction of a second, even for a catering batch. The search has no time limit, and these can take from half a minute to far longer:
- thousands of ingredients or of measures;
- a tolerance at or near 0% in a large batch, if the measures, the scale's step or the amounts are long decimals;
- a measure that's minute beside the others, as in `1 cup, 0.00001 tsp`.

## What's proved
The proofs start from the recipe and the options as they were read. Nothing is proved about the search, which is in Python. Its answer is checked on every run, and it's proved that a batch is only printed if it keeps these rules:
- Ingredients that won't divide come in whole numbers.
- Only your measures are used, and the scoops add up to exactly the ingredient's amount.
- Nothing is weighed unless you own a scale, and then it's one or more whole steps of that scale.
- What's weighed is scaled from a weight on that ingredient's own line, and what's scooped from a volume there.
- Every ingredient is there, and is within its allowed range for the batch that's made.
- The yield for the "Makes" line is within `--nearby` of the servings wanted.
- If every ingredient is short, that yield is the lowest that `--nearby` allows, and if every one is over, it's the highest.
- With `--at-least`, that yield is no less than the servings wanted, and at least one ingredient is enough for it. That may be just the salt, while the others are short within their ranges.

These are proved of a batch's text, as a cook would read it (src/reading.stet):
- Every ingredient has a row. Its amount is written exactly, and in digits alone if it won't divide.
- The scoops in a row name your measures, and add up to exactly the amount in that row.
- A row only says "on the scale" if you own one. Its amount is then in that scale's unit, and is exactly one or more whole steps.
- The "Makes" line gives the very yield that the amounts were worked out for.
- If that yield needs a denominator above 10, the line leads with a rounded figure. Any such figure is that yield to the nearest tenth, with a half going up.
- It says "No compromises" if everything is exact, and never otherwise.
- You're told of every compromise. It's proved that the program finds each yield or amount that isn't exact, and no other. Printing a note for each is only tested.
- The compromises end with what the batch really makes if every ingredient is short, or every one is over, and never otherwise.
- That line's figure is true: some ingredient is exact for it, and none would make more than an "at most", or less than an "at least".
- The "Makes" line, the table and the section on compromises are each printed whole. Laying out the rows as that table is only tested.

A refusal is checked on every run too, but only at the servings wanted. That no other nearby batch would do is only tested, and so is printing the refusal. These are proved of the ingredients that it blames:
- Every ingredient that can't be measured is blamed.
- At least one is blamed, unless you gave `--at-least` and every amount that the search found is short. That no larger amount would do is only tested.
- None is blamed that the search found a way to measure.
- None is blamed that could be counted, weighed on your scale, or scooped with just one of your measures. That no mix of measures would do is only tested.

## What's only tested
- Reading the recipe and the options, which includes the sizes of `kg` and `lb`, and refusing amounts such as `11/2 cups` and `1.500 g`.
- Lining up the cells, that each listed compromise and blamed ingredient gets its line, the words and numbers in the other notes and in a refusal, the choice of "serving" or "servings", that a simpler yield has no rounded figure, when an amount is printed in ml, that fractions are in their lowest terms, and that decimals have no trailing zeros. A script reads the rules back from the printed batches and refusals of random recipes.
- That no printed name holds a number, except in the three forms above. Every name is checked on every run, but the check itself is only tested.
- That a request is only refused if no nearby batch works (or, with `--at-least`, is enough), that a refusal names just the ingredients that can't be measured, and that each amount takes the least effort, whether weighed or scooped. All three are compared with brute force on small cases, which also shows that good answers pass the checks.
- Which of the workable batches is chosen. That's compared with a plain model on small cases, and each way to break a tie has an example.
