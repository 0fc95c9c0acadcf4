# Migration Order Detective

Compares the ways in which a folder of database scripts could be sorted.
