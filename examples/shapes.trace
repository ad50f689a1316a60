# A linked list of two shapes. Each has a tag, a union, a name and a polygon's three points.
alloc 0x100 0x5000 56
alloc 0x100 0x6000 56
alloc 0x180 0x7000 4
fill  0x104 0x5000 56

# The links
store 0x110 0x5000 8 0x6000
store 0x110 0x6000 8 0
store 0x114 0x5008 8 0x7000
load  0x200 0x5000 8 0x6000
load  0x200 0x6000 8 0

# The tag decides whether the next field has 8 bytes or 2.
store 0x120 0x5010 1 1
store 0x120 0x6010 1 2
store 0x124 0x5018 8 31415926535
store 0x128 0x6018 2 7

# A loop over the points
store 0x130 0x5020 4 10
store 0x134 0x5024 2 -1
store 0x130 0x5028 4 20
store 0x134 0x502c 2 -2
store 0x130 0x5030 4 30
store 0x134 0x5034 2 -3
copy  0x140 0x6020 0x5020 24

# A loop over the name's characters
load  0x210 0x7000 1 116
load  0x210 0x7001 1 114
load  0x210 0x7002 1 105
load  0x210 0x7003 1 0
free  0x7000
