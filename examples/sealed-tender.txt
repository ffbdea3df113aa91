# A sealed tender that closes at noon. Run this on a new store with a scripted clock.
clock 2027-03-01T09:00:00Z
tender roads/ 2027-03-01T12:00:00Z

ann: begin
ann: write roads/ann 41000
ann: commit

# Cy bids, and then withdraws.
cy: begin
cy: write roads/cy 43000
cy: commit
cy: begin
cy: delete roads/cy
cy: commit

# Bob can't see Ann's price. He enters his own just before noon.
clock 2027-03-01T11:59:58Z
bob: begin
bob: read roads/ann
bob: ask minute
bob: write roads/bob 42000

# The office asks too early. That shows no price, and doesn't get Bob refused.
clock 2027-03-01T12:00:01Z
closing 2027-03-01T12:00:00Z
bob: commit

clock 2027-03-01T12:01:00Z
opening roads/
