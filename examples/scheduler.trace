# A small scheduler, with a task, a timer and a queue.
alloc 0x100 0x1000 24
alloc 0x110 0x2000 16
alloc 0x120 0x3000 16
store 0x104 0x1010 8 0x2000  # the task's timer
store 0x114 0x2008 8 5000    # the timer's deadline
store 0x124 0x3008 8 0x1000  # the queue's first task

# A list insert, at 0x400 to 0x41f, links a second task and a second timer to the first ones.
alloc 0x100 0x4000 24
alloc 0x110 0x5000 16
store 0x408 0x4000 8 0x1000
store 0x408 0x5000 8 0x2000

# A string copy, at 0x500 to 0x51f, gives the task its queue's name.
load  0x504 0x3000 1 105
store 0x508 0x1008 1 105
load  0x504 0x3001 1 111
store 0x508 0x1009 1 111
load  0x504 0x3002 1 0
store 0x508 0x100a 1 0

# It then passes that name on to the second task.
load  0x504 0x1008 1 105
store 0x508 0x4008 1 105
load  0x504 0x1009 1 111
store 0x508 0x4009 1 111
load  0x504 0x100a 1 0
store 0x508 0x400a 1 0

# A checksum reads the second task word by word.
load  0x604 0x4000 8 0x1000
load  0x604 0x4008 8 0x6f69
load  0x604 0x4010 8 0
