# # # # #
# . . . .
# . . . .
# . . X O
# . . O .
