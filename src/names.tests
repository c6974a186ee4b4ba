expect Name.of(each("flour", "2% milk", ".5% milk", "7-Up", "2-to-3-inch sticks")) is not none

// An amount in words isn't noticed.
expect Name.of("eggs plus one yolk") is not none

// A number isn't excused by the one beside it.
expect Name.of(each("2 14-oz cans", "2-3% milk", "9x13-inch crust", "V8 2 cans")) is none
expect Name.of(each("1.5 1/2-inch", "1/2 1/2-inch", "½ ½-inch", "½2-inch", "2 1 1/2-inch")) is none
expect Name.of(each("2 80/20-blend patties", "1.2.3-inch", "1/2/3-inch", "3,5% milk")) is none
