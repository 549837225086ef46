# The quay's screen dies while the network is poor and someone is using the lobby.
0 loss 30
5 crash quay
10 visit lobby ada
70 leave lobby ada
