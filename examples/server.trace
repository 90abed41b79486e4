# A server handles a burst of jobs. Each takes a large buffer for a moment, and leaves
# behind a small log entry, which lives on.
heap 64K

alloc job 7K
alloc log 96
alloc job 6K
alloc log 64
alloc job 9K
alloc log 128
alloc job 5K
alloc log 64
alloc job 8K
alloc log 200
alloc job 6K
alloc log 64
alloc job 7K
alloc log 96
alloc job 9K
alloc log 64

# The burst is over, but for one slow job, and a few small things come and go.
free job#1 job#2 job#3 job#5 job#6 job#7 job#8
alloc user 6500
alloc user 1K
alloc log 900
free job#4 user#1

# The heap is now almost empty.
alloc frame 24K
