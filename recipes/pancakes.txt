title Pancakes
serves 9

1 whole egg +-10%
1 1/2 cups flour
1 1/4 cups milk +-10%
3 tbsp melted butter +-15%
1 tbsp sugar +-25%
2 1/2 tsp baking powder
1/2 tsp salt +-20%
