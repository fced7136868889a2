line-height 24

space..~ 9
space 5
[end]
