// Checks every call of a shrink against a slow model of the three steps, which is written from
// their description, and shares nothing with the package's way of taking them.
import random
import randomtrees { BadShrink, BinaryTree, LabeledTree, OrderedTree, Shrunk }

type Kind = ordered | binary | labeled

// A node is known by its origin, so two of these are equal if the trees and their origins are.
// A labeled node's children are sorted by origin, and only a binary one can be on the right.
data Node { origin: Int, is_right: Bool = false, children: List<Node> }

fn ordered_model(tree: OrderedTree, origins: [Int]) -> Node {
  expect origins.size == tree.size()
  tree.fold<Node>((node, take children) => Node { origin: origins[node], children })
}

fn binary_model(tree: BinaryTree, origins: [Int]) -> Node {
  expect origins.size == tree.size()
  tree.fold<Node>((node, left, right) => {
    var children = List<Node>()
    if left is some(child) { children.push(child) }
    if right is some(child) { children.push(Node { ..child, is_right: true }) }
    Node { origin: origins[node], children }
  })
}

fn labeled_model(tree: LabeledTree, origins: [Int]) -> Node {
  expect origins.size == tree.size() and origins.is_sorted()
  tree.fold<Node>((node, take children) => Node { origin: origins[node], children })
}

// Returns every tree that a single step makes, whether it's allowed or not.
fn steps_from(node: Node, kind: Kind) -> List<Node> {
  var trees = List<Node>()
  if not node.children.is_empty() { trees.push(Node { ..node, children: [] }) }
  for at, child in node.children {
    (before, after) = (node.children[..at], node.children[at + 1..])
    trees.push(Node { ..node, children: before + after })
    trees.push(Node { ..child, is_right: node.is_right })
    for smaller in steps_from(child, kind) {
      var children = before + [smaller] + after
      if kind == :labeled { children.sort_by(sibling => sibling.origin) }
      trees.push(Node { ..node, children })
    }
  }

  trees
}

// Returns each node's origin and number of children.
fn nodes_of(node: Node) -> List<(Int, Int)> {
  [(node.origin, node.children.size)] + node.children.flat_map(child => nodes_of(child))
}

fn origins_of(tree: Node) -> List<Int> { nodes_of(tree).map(node => node.0) }

// Looks for one or more steps from `tree` to `goal`. The order of the steps makes no difference, so
// it takes any that keeps all of the goal's nodes.
fn leads_to(tree: Node, goal: Node, kind: Kind) -> Bool {
  wanted = origins_of(goal)
  steps = steps_from(tree, kind)
  next =
    steps.first_where(step => Set.of(origins_of(step)).has_all(Set.of(wanted))) else return false
  next == goal or leads_to(next, goal, kind)
}

// A check needs some nodes, and beyond that says yes by chance, so it can contradict itself.
data Request { kind: Kind, limit: Int, allowed: List<Int>?, needed: List<Int>, yes_in_8: Int }

data Call { tree: Node, answer: Bool }

fn Request.allows(self, children: Int) -> Bool { @allowed?.has(children) else true }

fn Request.allows_tree(self, tree: Node) -> Bool { nodes_of(tree).all(node => @allows(node.1)) }

fn Request.answer(self, tree: Node, edit calls: List<Call>, edit rng: random.Rng) -> Bool {
  has_needed = @needed.all(node => origins_of(tree).has(node))
  answer = calls.is_empty() or (has_needed and rng.below(8) < @yes_in_8)
  calls.push(Call { tree, answer })
  answer
}

// Shrinks a tree of any kind, checks each call and the result, and returns the calls.
fn checked_calls<Tree: Owned>(
  request: Request,
  given: Node,
  model_of: fn(Tree, [Int]) -> Node,
  shrink: fn(fn(Tree, [Int]) -> Bool) -> Shrunk<Tree> fails BadShrink,
) -> List<Call> {
  var calls = List<Call>(), rng = random.new(1)
  lowest = nodes_of(given).filter(node => not request.allows(node.1)).min()
  shrunk = shrink(
    (tree, origins) => request.answer(model_of(tree, origins), edit calls, edit rng)
  ) catch fault {
    expect fault is :not_allowed(node, children) and lowest == (node, children)
    expect calls.is_empty()
    return calls
  }

  expect lowest is none and calls[0].tree == given
  var last_yes = given, refused = List<Node>()
  for call in calls[1..] {
    expect not is_finished(request, last_yes, refused)
    expect request.allows_tree(call.tree) and leads_to(last_yes, call.tree, request.kind)
    expect not refused.has(call.tree)
    if call.answer { (last_yes, refused) = (call.tree, []) } else { refused.push(call.tree) }
  }

  expect model_of(shrunk.tree, shrunk.origins) == last_yes
  expect shrunk.calls == calls.size and calls.size <= request.limit
  expect shrunk.is_finished == is_finished(request, last_yes, refused)
  expect shrunk.is_finished or calls.size == request.limit
  calls
}

fn is_finished(request: Request, tree: Node, refused: [Node]) -> Bool {
  steps_from(tree, request.kind).all(step => refused.has(step) or not request.allows_tree(step))
}

// Draws a tree with these counts, and checks a shrink of it.
fn calls_for(request: Request, counts: [Int], seed: Int) -> List<Call> {
  var rng = random.new(seed)
  numbers = List.filled_by(counts.sum(), node => node)
  match request.kind {
    :ordered => {
      tree = OrderedTree.draw_with_counts(counts, edit rng)
      checked_calls<OrderedTree>(request, ordered_model(tree, numbers), ordered_model, check => {
        tree.shrink(request.limit, check, request.allowed)
      })
    }
    :binary => {
      tree = BinaryTree.draw_with_counts([counts[0], counts[1], counts[2]], edit rng)
      checked_calls<BinaryTree>(request, binary_model(tree, numbers), binary_model, check => {
        tree.shrink(request.limit, check, request.allowed)
      })
    }
    :labeled => {
      tree = LabeledTree.draw_with_counts(counts, edit rng)
      checked_calls<LabeledTree>(request, labeled_model(tree, numbers), labeled_model, check => {
        tree.shrink(request.limit, check, request.allowed)
      })
    }
  }
}

// Returns the counts of a tree of up to 17 nodes, whose inner nodes have some of `numbers`.
fn some_counts(numbers: [Int], edit rng: random.Rng) -> List<Int> {
  var counts: List<Int> = [1, 0, 0, 0, 0, 0, 0]
  size = rng.between(1, 12)
  while counts.sum() < size and rng.choice(numbers) is some(children) {
    counts[children] += 1
    counts[0] += children - 1
  }

  counts
}

fn check_drawn_request(kind: Kind, seed: Int) {
  var rng = random.new(seed)
  most = if kind == :binary { 2 } else { 6 }
  numbers = List.filled_by(1 + rng.below(3), _ => rng.between(1, most))
  counts = some_counts(numbers, edit rng)
  allowed: List<Int>? = match rng.below(6) {
    0 | 1 => none
    2 => List.filled_by(4, _ => rng.between(-1, most))
    else => numbers + [0, rng.between(-1, most)]
  }

  needed = List.filled_by(rng.below(4), _ => rng.below(counts.sum()))
  request = Request { kind, limit: 1000, allowed, needed, yes_in_8: rng.between(0, 8) }
  calls = calls_for(request, counts, seed)

  // The same answers give the same calls, even if there's only just room for them, or there isn't.
  for limit in [calls.size, calls.size - 1, rng.between(0, calls.size)] {
    if limit >= 1 {
      expect calls_for(Request { ..request, limit }, counts, seed) == calls[..limit]
    }
  }
}

test "every call of a shrink agrees with the model" {
  check_drawn_request(each(Kind.all), each(0..100))
}

test "every call agrees with the model for other seeds too" (kind: Kind, seed: Int) {
  check_drawn_request(kind, seed)
}
