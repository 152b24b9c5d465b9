
2821659162 14273 16 2 4749
