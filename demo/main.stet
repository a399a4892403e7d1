// Makes test inputs of an exact size: an arithmetic expression, a binary tree and a network.
// Give it a number to get other ones.
import random
import randomtrees { BinaryTree, LabeledTree, OrderedTree }

// It's unique, so a fold that copied a subtree, which is slow in a large tree, wouldn't compile.
unique type Expression = number(Int) | negate(Expression) | add(Expression, Expression)

// Returns an expression with exactly these counts of numbers, negations and additions.
fn draw_expression(counts: [Int; 3], edit rng: random.Rng) -> Expression {
  shape = OrderedTree.draw_with_counts(counts, edit rng)
  shape.fold<Expression>((_, take operands) => match operands.size {
    0 => :number(rng.between(1, 9))
    1 => :negate(operands.remove(0))
    2 => :add(operands.remove(0), operands.remove(0))
    else => panic("the counts have no node with more than 2 children")
  })
}

fn written(expression: Expression) -> Text {
  match expression {
    :number(n) => "{n}"
    :negate(a) => "-{written(a)}"
    :add(a, b) => "({written(a)} + {written(b)})"
  }
}

fn main() {
  seed = match Env.args() {
    [] => 1
    [text] if text.to_int() is some(number) => number
    else => fail BadUsage {}
  }

  var rng = random.new(seed)
  Console.print("expression: {written(draw_expression([5, 2, 4], edit rng))}")

  binary = BinaryTree.draw(6, edit rng)
  picture = binary.fold<Text>((_, left, right) => "({left else "."} {right else "."})")
  Console.print("binary tree: {picture}")

  network = LabeledTree.draw(6, edit rng)
  Console.print("network: {network.edges()}, whose Prüfer sequence is {network.encode()}")

  _ = OrderedTree.draw_with_counts([7, 2, 4], edit rng) catch refusal {
    Console.print("refused: {refusal}")
  }
}

data BadUsage {}

BadUsage is Shown {
  fn text(self) -> Text { "give one whole number as the seed, or nothing" }
}
