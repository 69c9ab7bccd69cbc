# The cable between the servers is cut for a while, and b misses a write.
promote a
write a 0 tax
cut a b
write a 2 rent
heal a b
