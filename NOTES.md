# Notes

## Rules that must always hold
1. Nobody is their own ancestor.
2. Everyone on our list is in the tree exactly once.
3. A word or name with several possible meanings links nobody until all but one are really impossible.
4. Two people are never merged just because they share a name.
5. The tree says nothing that our list doesn't: unnamed relatives are joined when the facts require it, and only then.
6. Nothing that we wrote is dropped silently: each description is true in the tree, or is in the report.
7. Our list and our definitions are never overwritten.
8. An unnamed relative who could be someone marked remarried, going by the marks on that line, is never assumed to have married once.
9. Every reason in the report is a real obstacle to what we wrote. It never blames someone's sex when the words fit that sex.
10. Rewording a tag wherever it's written, so that it still differs from the others, changes no link and no exit code.
11. Nobody in the tree is married to their own ancestor.
12. No two people in the tree hold the same rank among the same people, and every rank that we state counts, in whatever order we write them.
13. A rank joins people, or rules out a meaning, only if no order of births would allow otherwise.
14. Nobody has two wives, or two husbands, with the same number.
15. A list with no mistakes always gives a tree and a report.

## Other rules
These are the rules that neither SPEC.md nor README.md gives.

### Reading the files
- Names, tags and words are compared without regard to case, extra spaces or invisible characters. But a straight apostrophe and a curly one differ in a name or a tag, so a tag has to be written with the same one each time.
- A person has at most one tag, so `Sita [a] [b]` is a mistake. Square brackets mean nothing in the definitions.
- An unknown word or name is a mistake. So is redefining a basic word, or defining a word twice or in terms of itself.
- Two meanings of a word that differ only in wording or in an unused rank are one meaning, and the report uses the first. Meanings that differ in a used rank, or in a marriage's number, are different.

### Deciding what a description means
- A meaning is ruled out only if it's impossible, and not because it's unlikely. Two brothers may marry two sisters.
- A meaning is weighed against all that's linked, and against each ambiguous description that's of the same person, starts from that person, or is of the person it starts from.
- If the tree already makes one of a description's meanings true, it adds no link and counts as settled. That goes for a rank that the tree implies and a marriage's number that it shows, too. Both still get their seniority lines, and the rank then counts like any other.
- Of two descriptions that can't both be true, the plainer is kept: one meaning before several, then fewer steps, then the earlier line. One that still lacks a parent's sex waits its turn. A person's own name adds no meaning here if the words couldn't be true of them by the marks alone, as in `Ravi: Ravi's son`. The person of a description that's left out is still in the tree.
- An ambiguous description gives a person the sex that all its remaining meanings agree on, and that sex stands even if the description is later found contradictory. In "Rao: Ravi's mama; Ravi's parent", the mama is a contradiction, but it makes Rao a man, and so the father. Apart from such a sex, a contradictory description rules out no meaning of another. If it did so before it was found out, everything is decided again without its say, and it may then come out as ambiguous.

### Marriages
- Someone who has remarried needs a line of their own, and the marks alone decide which unnamed relatives may be that person. So once Rao is marked `(m, remarried)`, Ravi's unnamed father may have two wives, even if Rao is Ravi's son and can't be him. Nor is he joined to Rao where he has to be Rao. Such a parent may have other children, so their second son needn't be the other parent's second son.
- Each person's marriages are numbered on their own, and never weighed against another's, so Rao's second wife may have Rao as her first husband. The wife of a man who married once is his first wife, and a "second wife" of his is a contradiction whose reason names the missing mark. No other wife is given a number, even if only one is free. Her marriage keeps its place in a record, unless the numbers leave no room for it there, and then it comes later. The rules for numbers hold whichever comes last: the number, a link or a join.

### Ranks
- An unused rank is still a rank, so "second elder son", "second younger anna" and "second elder wife" are mistakes. For "younger anna" to be one, a meaning has to say who is older by `elder` or `younger`, all the way from the person to their relative. "Elder sister's elder brother" does, and "father" and "father's elder brother's son" don't. A rank before a word for a parent's child is unused even if `man's` or `woman's` comes between those two steps.
- The rules for ranks hold whichever comes last: the rank, a link, a join or a sex. That includes a sex from an ambiguous description, which links nobody itself, though a rank may then join an unnamed relative to that person.
- An unnamed son may be Ravi himself, so a rank counts him among Ravi's brothers only once he's known to differ: by his sex, his age, his one wife, his number among a woman's husbands, or being called a brother. If a rank leaves him no place among them, he is Ravi, unless that would give a listed Ravi a sex. Only ranks go by his one wife: she doesn't show that a description which calls him Ravi's brother is already true.

### The tree
- A parent whom no description passes through is left out of the tree, unless brothers and sisters would otherwise have no parent. A description that was already true doesn't count for this.
- Each person's record has a note with their line of the list, or the path to them if they're a connecting relative. A path shows the ranks and numbers of the description that first met them. `oldest` and `first` are shown as `eldest` wherever they're a used rank, but a first wife stays `first`.
- Someone with no name is called "Unknown", and tags aren't part of a name. A `/` in a name is written as the look-alike U+2215, since GEDCOM would take it for the start of a surname.
- Invisible characters are dropped from names and notes, except where one follows a letter outside ASCII and isn't a mark of direction.
- Where the ranks leave no room for every unnamed child to be a different person, the order of the children fits the listed ones. Beyond what ranks require, children whose seniority isn't known are in no meaningful order.

### The report
- The reason against "Kiran's son" takes Kiran for a father or a mother by the sex in the finished tree. If that's unknown and both are impossible, the report gives one reason: the father's, unless only that one blames a listed person's sex.
- The reason against a marriage to an ancestor names the descendant first. It's given only if no other reason applies: a marriage to a parent has its own words, and where the ancestor married once, someone would be their own ancestor.
- A reason names the rank that's in the way, unless there's one that needs no rank.
- "Kept apart" offers an unnamed relative as each person who shares a parent or a spouse with them and could be the same person. It gives each pair once.
