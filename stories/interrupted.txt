# The primary loses power with a write on its own disk only. Then b takes over.
promote a
write a 1 old
crash a after 1
write a 1 new
promote b
write b 6 memo
show
restart a
