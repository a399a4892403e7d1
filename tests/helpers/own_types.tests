// Types such as a user would have, for the tests that fold, read or shrink trees.

import randomtrees { BinaryTree, OrderedTree }

// This is the failure of a user's function, at a node or at a call.
pub data Stopped { at: Int }

// A nest and a fork can't be copied, so a fold has to move them, and reading has to borrow them.
// `count` is how many children a nest says that it has.
pub unique type Nest { pub inside: List<Nest>, pub count: Int }
pub unique type Fork { pub left: Box<Fork>? = none, pub right: Box<Fork>? = none }

pub fn nest_of(tree: OrderedTree) -> Nest {
  tree.fold<Nest>((_, take inside) => Nest { count: inside.size, inside })
}

pub fn fork_of(tree: BinaryTree) -> Fork {
  tree.fold<Fork>((_, take left, take right) => Fork {
    left: if take left is some(child) { Box.of(child) } else { none },
    right: if take right is some(child) { Box.of(child) } else { none },
  })
}

pub unique type Expression = number(Int) | negate(Expression) | add(Expression, Expression)

// Each leaf holds its item of `numbers`.
pub fn expression_of(tree: OrderedTree, numbers: [Int]) -> Expression {
  tree.fold<Expression>((node, take operands) => match operands.size {
    0 => :number(numbers[node])
    1 => :negate(operands.remove(0))
    2 => :add(operands.remove(0), operands.remove(0))
    else => panic("an expression has at most 2 operands")
  })
}
