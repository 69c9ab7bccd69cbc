# The link between the servers fails, and a carries on with the tiebreaker's backing.
promote a
write a 0 tax
cut a b
write a 5 rent
promote b
show
heal a b
