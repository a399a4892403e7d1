// Draws random trees with an exact size or mix of branching, each as likely as any other.

pub module

import ./src/counts

// Why no tree has the size or the counts that were asked for.
pub type Refusal = counts.Refusal
