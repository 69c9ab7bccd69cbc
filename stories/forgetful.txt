# b misses a write, and then the whole office loses power. The tiebreaker remembers nothing.
promote a
crash b
write a 2 wages
crash a
crash t
restart t
restart b
promote b
restart a
