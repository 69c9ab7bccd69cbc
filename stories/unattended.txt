# The primary loses power during a write. b takes over, and the client sends that write again.
failover on
write 0 tax
crash a after 2
write 5 rent
show
restart a
