# Two nodes of a list. Each has a link, a count and a name of four bytes.
alloc 0x100 0x1000 24
alloc 0x100 0x2000 24
store 0x110 0x1000 8 0x2000
store 0x110 0x2000 8 0
store 0x114 0x1008 4 7
load  0x200 0x2010 1 98
load  0x200 0x2011 1 111
load  0x200 0x2012 1 98
load  0x200 0x2013 1 0
