title Shortbread
serves 8
2 cups (240 g) flour
1/2 lb butter
1/2 cup (100 g) sugar
1/2 tsp (3 g) salt
15 ml milk
