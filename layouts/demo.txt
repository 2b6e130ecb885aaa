# The line that the server plays unless it is given another.
#
#   in-a > a1 \                          / reject
#              > merge > trunk > divert  > east1 > east
#   in-b > b1 /                          \ west1 > west
#
# zone  cm  the zones that it feeds, straight on first
in-a    80  a1
a1      60  merge
in-b    80  b1
b1      60  merge
merge   60  trunk
trunk   60  divert
divert  60  reject east1 west1
reject  60
east1   60  east
east    60
west1   60  west
west    60
