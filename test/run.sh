#!/bin/sh
# Runs the built program, $PROGRAM, on standard input and on large requests.
set -e
measures="1 cup, 3/4 cup, 2/3 cup, 1/2 cup, 1/3 cup, 1/4 cup, 1 tbsp, 1 tsp, 1/2 tsp, 1/4 tsp, 1/8 tsp"

printf 'serves 2\n1 whole egg\n2/3 cup milk\n' | "$PROGRAM" -s 4 -m "1 cup, 1/3 cup" > out
diff - out <<'END'
Makes 4 servings (2 × the recipe)

egg   2
milk  1 1/3 cups  = 1 × 1 cup, 1 × 1/3 cup

No compromises.
END

code=0
printf 'serves 9\n1 whole egg\n' | "$PROGRAM" -s 2 -m "$measures" > out 2> err || code=$?
test "$code" = 1
test ! -s out
grep -qF 'egg: 2/9' err

# --at-least is in the help, and takes no value.
"$PROGRAM" --help | grep -q -e '--at-least  *never make fewer servings'
code=0
printf 'serves 2\n1 whole egg\n' | "$PROGRAM" -s 2 -m "$measures" --at-least=2 2> err || code=$?
test "$code" = 2
grep -qF "doesn't take a value" err

# Numbers far beyond 64 bits stay exact.
zeros=000000000000000000000000000000
printf 'serves 1\n3 whole eggs\n1 cup milk\n' | "$PROGRAM" -s "1$zeros" -m "$measures" > out
grep -q "^eggs  *3$zeros\$" out
grep -qF "= 1$zeros × 1 cup" out

# A very long recipe.
{
  echo "serves 12"
  seq 300 | awk '{ print $1 % 97 + 3, ($1 % 10 ? "tsp" : "whole"), "item" $1, "+-20%" }'
} > long
"$PROGRAM" long -s 17 -m "$measures" > out
test "$(grep -c '^item' out)" = 300

# A catering batch, with metric cups and spoons.
metric="1.05669 cup, 0.528344 cup, 0.33814 cup, 0.253605 cup, 1.01442 tbsp, 1.01442 tsp, 0.50721 tsp, 0.202884 tsp"
printf 'serves 9\n1 whole egg\n1 1/2 cups flour\n1/2 tsp salt\n' > pancakes
timeout 30 "$PROGRAM" pancakes -s 200 -m "$metric" > out
grep -q '^egg  *22$' out

# A scale has no upper limit, and its steps stay exact however fine they are.
printf 'serves 1\n1 oz yeast\n' | "$PROGRAM" -s "1$zeros" --scale "0.${zeros}1 g" > out
grep -qF "yeast  2835${zeros#00} g  = on the scale" out

# A catering batch in which nothing may stray, on a fine scale.
printf 'serves 9\n1 cup (127 g) flour\n1 lb butter\n0.333 kg sugar\n95 ml (3.4 oz) milk\n' > cake
timeout 30 "$PROGRAM" cake -s 20000 -m "$measures, 1 l, 5 ml" --scale "0.01 oz" --stray 0% > out
grep -q '^butter .* oz  *= on the scale$' out
