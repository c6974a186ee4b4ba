serves 24
2 1/4 cups flour
1 cup butter
3/4 cup sugar
2 whole eggs
1 tsp vanilla
