# Union ballot count console

A TCP console that takes a union election from ballot entry to a count by single transferable vote.
