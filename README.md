# kintree

Turns a list of relatives into a GEDCOM file, for a family tree program to import.
