# spoon
Scales a recipe to the cups and spoons that a kitchen owns.
