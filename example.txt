LOGIN officer demo-officer-token
ELECTION 2: Branch Executive
CANDIDATE ann: Ann Okafor
CANDIDATE bob: Bob Díaz
CANDIDATE cy: Cy Lindqvist
CANDIDATE di: Di Mehta
OPEN

LOGIN clerk demo-clerk-token
BATCH depot 8
PAPER ann bob
PAPER ann bob di
PAPER ann bob
PAPER ann cy
PAPER ann di
PAPER ann
PAPER bob ann
DOUBT: a tick beside Ann, and a 2 beside Bob
END depot
BATCH postal 6
PAPER bob
PAPER cy di
PAPER cy
PAPER di bob
PAPER di cy
DOUBT: signed by the voter
END postal

LOGIN officer demo-officer-token
DOUBTS
ACCEPT depot/8 ann bob: the order is clear
REJECT postal/6: it identifies the voter
SEAL 14
COUNT
COUNT
LOT cy: slip drawn from a hat, before both agents
COUNT
RESULT
QUIT
