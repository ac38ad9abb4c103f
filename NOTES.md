# Notes

## Open questions about the spec
- **Which family tree program?** The spec names none, so the tree is GEDCOM 5.5.1 in UTF-8, the usual format for importing one.
- **Can one person have two lines?** Here they can't: each line is a different person, and all that's known of a person goes on their line. Two lines that the facts would make one person are reported as a contradiction, whatever their names.
- **What may be assumed about marriages?** With no assumptions, hardly any meaning could be ruled out. So a marriage is between a man and a woman, a child's parents are married to each other, everyone marries once unless they're marked `(remarried)`, and nobody marries their parent, child, brother or sister, even by one parent. Cousins may marry, and so may an uncle and a niece. Adoption isn't told apart from birth.
- **Is "Ravi's father's elder brother" always the same man?** There may be several, so the facts don't require it, and two mentions aren't joined unless something else forces it.

## Rules that must always hold
1. Nobody is their own ancestor.
2. Everyone on our list is in the tree exactly once.
3. A word with several meanings links nobody until the other entries rule out all but one.
4. Two people are never merged just because they share a name.
5. The tree says nothing that our list doesn't: unnamed relatives are joined when the facts require it, and only then.
6. Nothing that we wrote is dropped silently: each description is true in the tree, or is in the report.
7. Our list and our definitions are never overwritten.
