# Hidden Rules in Tables
A TCP server that finds the keys, dependencies and links in undocumented tables.
