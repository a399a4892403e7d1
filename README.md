# randomtrees

A Stet package that draws random trees of an exact size, each as likely as any other.
