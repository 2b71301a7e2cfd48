# Publish or Replicate

An HTTP service for a research game, in which rival labs spend grants probing an invented world.
