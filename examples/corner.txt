# # # # # # #
# ? ? ? ? ? ?
# ? . . . . ?
# ? . X O . ?
# ? . . X . ?
# ? . . . . ?
# ? ? ? ? ? ?
