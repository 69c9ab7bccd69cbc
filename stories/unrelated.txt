# Someone replaces b's disk with one from another machine.
promote a
write a 3 plans
crash b
swap b
restart b
show
discard b
