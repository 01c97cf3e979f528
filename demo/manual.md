# The stack calculator
Some of this manual is wrong on purpose, to show what a report looks like.

## Arithmetic
A number goes on the stack, and a dot prints the top one. An input can take several lines.

```
calc> 2 3 +
 ...> 4 * .
20
calc> 1 +
error: + needs [...]
```

## Looking at the stack
<!-- examples: setup
calc> 10 20
-->
With 10 and 20 on the stack already:

```
calc> 30
calc> show
[10, 20, 30]
```

## Adding up
<!-- examples: continues Looking at the stack -->
Somebody added the first of these examples later, and didn't look at the second.

```
calc> .
30
calc> + + .
60
```

## Printing
The stack used to be printed without brackets.

```
calc> 1 2 show
1 2
```

<!-- examples: skip needs a printer -->
```
calc> paper
```

## Squares
<!-- examples: setup
calc> 7 dup
-->

```
calc> * .
49
```
