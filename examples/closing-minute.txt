# A tender that closes at noon. Run this on a new store with a scripted clock.
clock 2027-03-01T09:00:00Z
office: begin
office: write closing 12:00
office: commit

# Ann and Bob both check the closing time, and are told that it's 11:59.
clock 2027-03-01T11:59:58Z
ann: begin
ann: read closing
ann: ask minute
ann: write bid/ann 41000
bob: begin
bob: read closing
bob: ask minute
bob: write bid/bob 39500

# Ann's commit arrives after noon, and is stamped in the minute that she was told.
clock 2027-03-01T12:00:01Z
ann: commit

# The office opens the bids. That answer can never change, so Bob's commit has no moment left.
as-of 2027-03-01T12:00:00Z
bob: commit

# Ann's amendment begins after noon. It's stored, and shown as late.
ann: begin
ann: write bid/ann 39000
ann: commit
