# A tree of three nodes, each with two children and a key. A missing child is a static sentinel at
# 0x440. The globals are at 0x400-0x4ff, and the stack is at 0x7000-0x7fff.

# A new node's children are both the sentinel, and its key comes from the stack.
alloc 0x100 0x1000 24
store 0x104 0x1000 8 0x440
store 0x108 0x1008 8 0x440
load  0x10c 0x7ff0 4 50
store 0x110 0x1010 4 50
alloc 0x100 0x2000 24
store 0x104 0x2000 8 0x440
store 0x108 0x2008 8 0x440
load  0x10c 0x7ff0 4 20
store 0x110 0x2010 4 20
alloc 0x100 0x3000 24
store 0x104 0x3000 8 0x440
store 0x108 0x3008 8 0x440
load  0x10c 0x7ff0 4 80
store 0x110 0x3010 4 80

# The root gets its children.
store 0x200 0x1000 8 0x2000
store 0x204 0x1008 8 0x3000

# A search goes left until it reads the sentinel's key.
load  0x300 0x1010 4 50
load  0x304 0x1000 8 0x2000
load  0x300 0x2010 4 20
load  0x304 0x2000 8 0x440
load  0x300 0x450 4 0
