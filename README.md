# spoon
spoon is a command that scales a recipe to the cups, spoons and scale that your kitchen owns. Nobody wants to measure seven ninths of an egg, so it looks for a batch near the size that you want, in which eggs stay whole and each amount takes few scoops. It prints that batch, how to measure it, and every compromise that it made.

## Scaling a recipe
Build it with `stet build`, which needs Python 3.11 or later and a C compiler. That writes the program to tmp/main, which needs the folder main.foreign beside it.

A recipe is a text file. This one serves 9, and each `+-` says how far that ingredient may stray from its exact amount.

    $ cat recipes/pancakes.txt
    title Pancakes
    serves 9

    1 whole egg +-10%
    1 1/2 cups flour
    1 1/4 cups milk +-10%
    3 tbsp melted butter +-15%
    1 tbsp sugar +-25%
    2 1/2 tsp baking powder
    1/2 tsp salt +-20%

Tell the program how many servings you want, and which measures you own.

    $ tmp/main recipes/pancakes.txt --serves 20 --measures "1 cup, 1/2 cup, 1/3 cup, 1 tbsp, 1 tsp, 1/2 tsp"
    Pancakes
    Makes 18 servings (2 × the recipe)

    egg            2
    flour          3 cups          = 3 × 1 cup
    milk           2 1/2 cups      = 2 × 1 cup, 1 × 1/2 cup
    melted butter  1/3 cup         = 1 × 1/3 cup
    sugar          2 tbsp          = 2 × 1 tbsp
    baking powder  1 tbsp + 2 tsp  = 1 × 1 tbsp, 2 × 1 tsp
    salt           1 tsp           = 1 × 1 tsp

    Compromises:
    - The yield is 10% less than the 20 servings wanted.
    - melted butter: about 11.1% less than this batch calls for (15% allowed).

Twenty servings call for 2 2/9 eggs. It makes 18 instead, which take exactly 2. Each row gives an amount, and then the scoops that make it.

With no file, it reads the recipe from standard input. These are its options:

| Option | What it says |
|-|-|
| `--serves 20`, or `-s` | This is how many servings you want. |
| `--measures "1 cup, 1 tsp"`, or `-m` | You own these cups, spoons and jugs. |
| `--scale "5 g"` | You own a scale that reads in these steps. |
| `--nearby 10%` | The yield may be this far from the servings wanted. The default is 35%. |
| `--stray 2%` | An ingredient may stray this far, if its line doesn't say. The default is 5%. |
| `--at-least` | You won't accept fewer servings than you asked for. |

An option that's given twice keeps its last value, except for `--measures`.

## Writing a recipe
A recipe says how many it serves, and has a line for each ingredient, with its amount and then its name.

    # The title is optional.
    title Custard
    serves 4
    3 whole eggs +-10%
    350ml milk
    1/4 cup + 1 tbsp (60 g) sugar ±15%
    ½ tsp vanilla +-50%

### Amounts
An amount is one of these:
- a volume, in `cups`, `tbsp`, `tsp`, `ml` or `l` (1 cup is 16 tbsp, or 48 tsp, and 1 tsp is 5 ml);
- a weight, in `g`, `kg`, `oz` or `lb` (1 oz is 28.35 g, and 1 lb is 16 oz). An `oz` is never a fluid ounce; or
- `whole`, if the ingredient won't divide.

Nothing may stand between a number and its unit, so `8 fl oz milk` and `2 heaped tbsp sugar` are refused, with a list of the units.

Long names such as `grams` or `litres` work too. A weight, `ml` or `l` may touch its number, as in `225g`. Weights can be added, as in `1 lb + 4 oz`, and so can volumes, but not one to the other. Numbers are exact, so a third is 1/3 and not 0.33.

Pasting can change a number, so two forms are refused in any amount of an ingredient, even in a sum or a second amount:
- A fraction above 1 with two or more digits before its slash, as in `11/2 cups`, may have lost a space. Write `1 1/2` or `5 1/2`. `3/2` and `11/16` are fine.
- In grams or millilitres, one to three digits that don't begin with 0, then a point and exactly three digits, as in `1.500 g`, may be thousands. Write `1500` or `1.5`. `0.625 ml` and `1.500 kg` are fine.

Both are read as written in an option, a tolerance or the `serves` line. In a name, they follow the rules for names below.

`L` after a number always means litres, so `2 L eggs` is 2 litres of egg. For two large ones, write `2 whole L eggs`.

Directly after a weight or a volume, a line may give the same quantity again in parentheses, which isn't printed.
- With one of each kind, as in `1 cup (120 g) flour`, the ingredient may be weighed or scooped. Its range, its note and its own yield come from the amount of the kind that's used. Nothing else turns a weight into a volume, or a volume into a weight.
- With two of a kind, as in `1 cup (250 ml) milk`, only the first counts. The line is refused if the second differs from it by more than 15% of the first.

### Tolerances
A line may end with how far its ingredient may stray, as in `+-10%`, `+/-10%` or `±10%`, with no parentheses around it. In `+-` and `+/-`, a typeset minus (U+2212), hyphen or dash (U+2010 to U+2015) counts as `-`. Other dashes in a name stay as written.

### Names
The first `whole` after a count is the unit, and not part of the name, so `2 whole wheat tortillas` is printed as "wheat tortillas". To keep the word, write `2 whole whole-wheat tortillas`.

An ingredient's name isn't scaled, so a line such as `1 cup (2 sticks) butter` or `2 whole (100 g) eggs` is refused. A name may only hold a number, in digits or as a fraction such as ½, if that number is:
- directly followed by `%`, as in `2% milk`;
- directly followed by a hyphen and a letter, as in `14-oz can` or `1 1/2-inch cubes`; or
- directly after a letter, as in `V8 juice`.

`1.5` and `1 1/2` each count as one number. Take any other number out, give it a line of its own, or write a size with a hyphen.

An amount that's written like a size or a brand is taken as part of the name, and is printed unscaled. That goes for the 2 in `eggs x2`, and the half cup in `1 cup + 1/2-cup sugar` (write `1 cup + 1/2 cup sugar`). An amount in words, such as "plus one yolk", is printed unscaled too.

## Your kitchen
`--measures` lists what you scoop with, in `cups`, `tbsp`, `tsp`, `ml` or `l`. Any volume can be scooped with any measure. An amount is printed in ml if all its scoops are of measures in `ml` or `l`, and otherwise in cups and spoons.

Every `--measures` counts, as if they were one list in that order, so `-m "1 cup" -m "1 tsp"` gives you both.

`--scale "5 g"` says that you own a scale that reads in steps of 5 g. The step is a whole number or a decimal above 0, in `g` or `oz`. With a scale, you may leave out `--measures`. A weighed amount is one or more whole steps, and is printed in the scale's unit.

    $ cat recipes/shortbread.txt
    title Shortbread
    serves 8
    2 cups (240 g) flour
    1/2 lb butter
    1/2 cup (100 g) sugar
    1/2 tsp (3 g) salt
    15 ml milk

    $ tmp/main recipes/shortbread.txt --serves 12 --measures "1 cup, 1/4 tsp, 7.5 ml" --scale "5 g"
    Shortbread
    Makes 12 servings (1 1/2 × the recipe)

    flour   360 g      = on the scale
    butter  340 g      = on the scale
    sugar   150 g      = on the scale
    salt    3/4 tsp    = 3 × 1/4 tsp
    milk    22 1/2 ml  = 3 × 7 1/2 ml

    Compromises:
    - butter: about 0.1% less than this batch calls for (5% allowed).

Without a scale, an ingredient that has only a weight can't be measured, so the request is refused.

## Never too few
With `--at-least`, the servings in `--serves` are the fewest that you'll accept. `--nearby` still limits how far above them the yield may be, so this allows from 40 to 54 servings. Without `--at-least`, it would make 36.

    $ cat recipes/cookies.txt
    serves 24
    2 1/4 cups flour
    1 cup butter
    3/4 cup sugar
    2 whole eggs
    1 tsp vanilla

    $ tmp/main recipes/cookies.txt --serves 40 --at-least --measures "1 cup, 1/2 cup, 1/3 cup, 1/4 cup, 1 tbsp, 1 tsp, 1/2 tsp, 1/4 tsp"
    Makes 48 servings (2 × the recipe)

    flour    4 1/2 cups  = 4 × 1 cup, 1 × 1/2 cup
    butter   2 cups      = 2 × 1 cup
    sugar    1 1/2 cups  = 1 × 1 cup, 1 × 1/2 cup
    eggs     4
    vanilla  2 tsp       = 2 × 1 tsp

    Compromises:
    - The yield is 20% more than the 40 servings wanted.

An ingredient may still stray either way, as far as you allow. But a batch in which every ingredient is short of the servings wanted isn't enough, whatever its "Makes" line would say. You get more scoops or a larger batch instead. One ingredient that's enough makes the batch enough, even if it's the salt. If there's no way to make enough within `--nearby`, it exits with 1.

## Reading the answer
If the yield's denominator, in lowest terms, is above 10, the "Makes" line leads with a rounded figure:

    Makes about 8 servings (exactly 8 1/2268, or 2 1/9072 × the recipe)

That's rounded to one place, with a half going up, and is "under 0.1" if it would be 0. Every rule about the yield goes by the exact figure.

The "Makes" line stays within `--nearby`, even if the scoops really make a batch that's beyond it. So if every ingredient is short, or every one is over, the compromises end with a line such as one of these:

    - Every ingredient is short, so this really makes at most 8 servings.
    - Every ingredient is over, so this really makes at least 10 2/3 servings.

An ingredient's own yield is the number of servings for which its printed amount would be exact. "At most" gives the largest of those, and "at least" the smallest.

If it prints no batch, its exit code says why.

| Code | Why |
|-|-|
| 1 | No nearby batch works. The refusal names any ingredients that are in the way. |
| 2 | The recipe or an option is bad. |
| 3 | The output was lost. |
| 4 | The search failed. |
| 101 | The search ran out of memory. |

## How it chooses
The search is in Python, on its `fractions` module. It tries the servings wanted, the nearest batch that works on each side of them, and the nearest few that are whole servings or half recipes, or that use whole ingredients exactly. If every ingredient of a batch strays the same way, it tries the size that those amounts really make in its place, or the closest that's nearby. It tries no other size, even where one would score better. It prints the one with the fewest scoops, after a penalty for each compromise. Straying by 5% has to save about one in six of that ingredient's scoops, and missing the servings by 10% about a quarter of them all.

With `--at-least`, it tries no size below the servings wanted, and a size only works if it can be enough. Where the handiest amounts would all be short of the servings wanted, it raises the one ingredient that adds the least effort.

Weighing counts as one scoop. An ingredient that can be weighed or scooped takes the way of less effort, and is weighed if they're equal.

### Slow inputs
An ordinary recipe takes a fraction of a second, even for a catering batch. The search has no time limit, and these can take from half a minute to far longer:
- thousands of ingredients or of measures;
- a measure that's minute beside the others, as in `1 cup, 0.00001 tsp`;
- a `20 l` bucket among spoons as fine as `0.63 ml`, even at the default tolerance;
- a tolerance at or near 0% in a large batch, if the measures, the scale's step or the amounts are long decimals; or
- grams at `+-0%` on an ounce scale, in a large batch with tiny spoons such as `1/32 tsp`.

## What's proved
Nothing is proved about the search, which is in Python. Instead, its answer is checked on every run, and the rules below are proved of any batch or refusal that passes that check. The proofs start from the recipe and the options as they were read.

**A batch can be cooked.**
- Every ingredient is there, and is within its allowed range for the batch that's made.
- What won't divide comes in whole numbers. What's scooped uses only your measures, and the scoops add up exactly. What's weighed is one or more whole steps of a scale that you own.
- What's weighed is scaled from a weight on its own line, and what's scooped from a volume there.
- The yield is within `--nearby`. If every ingredient is short, it's the lowest yield allowed, and if every one is over, it's the highest.
- With `--at-least`, the yield is no less than the servings wanted, and at least one ingredient is enough for it.

**A batch's text is true,** as a cook would read it (src/reading.stet).
- Every ingredient has a row, which gives exactly its amount, as a count, as your scoops or as steps of your scale.
- The "Makes" line gives the exact yield. If that needs a denominator above 10, it leads with that yield, rightly rounded.
- The program finds every yield or amount that isn't exact, and no other. It says "No compromises" just when there's none.
- The compromises end with what the batch really makes just when every ingredient is short, or every one is over, and that figure is true.
- The "Makes" line, the table and the section on compromises are each printed whole.

**A refusal has a reason,** at the servings wanted.
- It blames every ingredient that can't be measured. It blames at least one, unless you gave `--at-least` and every amount that the search found is short.
- It blames none that the search found a way to measure, and none that could be counted, weighed on your scale, or scooped with just one of your measures.

## What's only tested
- **Reading the recipe and the options is only tested.** That includes the sizes of `kg` and `lb`, and refusing amounts such as `11/2 cups` and `1.500 g`. Every name is checked for numbers on every run, but that check is only tested too.
- **That a refusal is needed is only tested.** No other nearby batch should work, or with `--at-least` be enough, even with larger amounts. No mix of measures should do for an ingredient that's blamed. Both are compared with brute force on small cases, which also shows that good answers pass the check.
- **That a batch is the most convenient is only tested.** On small cases, each amount is compared with brute force, and the choice of batch with a plain model. Each way to break a tie has an example.
- **The rest of the printing is only tested.** That includes laying out the table, giving each compromise its note, the words and numbers in each note about the yield wanted or an ingredient, and all of a refusal's text. It also includes matters of form, such as lowest terms, trailing zeros, plurals, when ml are used, and leaving a simple yield unrounded. A script reads the rules back from the batches and refusals of random recipes.
