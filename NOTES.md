# Notes

## Open questions about the spec
- **Which family tree program?** The spec names none, so the tree is GEDCOM 5.5.1 in UTF-8, the usual format for importing one.
- **Can one person have two lines?** Here they can't: each line is a different person, and all that's known of a person goes on their line. Two lines that the facts would make one person are reported as a contradiction, whatever their names.
- **What may be assumed about marriages?** With no assumptions, hardly any meaning could be ruled out. So a marriage is between a man and a woman, a child's parents are married to each other, everyone marries once unless they're marked `(remarried)`, and nobody marries their brother or sister, even by one parent, or their ancestor or descendant. Cousins may marry, and so may an uncle and a niece. Adoption isn't told apart from birth.
- **Is "Ravi's father's elder brother" always the same man?** There may be several, so the facts don't require it, and two mentions aren't joined unless something else forces it.

## Rules that must always hold
1. Nobody is their own ancestor.
2. Everyone on our list is in the tree exactly once.
3. A word or name with several possible meanings links nobody until all but one are really impossible.
4. Two people are never merged just because they share a name.
5. The tree says nothing that our list doesn't: unnamed relatives are joined when the facts require it, and only then.
6. Nothing that we wrote is dropped silently: each description is true in the tree, or is in the report.
7. Our list and our definitions are never overwritten.
8. An unnamed relative who could be someone marked remarried, going by the marks on that line, is never assumed to have married once.
9. Every reason in the report is a real obstacle to what we wrote. It never blames someone's sex when the words fit that sex.
10. Rewording a tag wherever it's written, so that it still differs from the others, changes no link and no exit code.
11. Nobody in the tree is married to their own ancestor.
12. No two people in the tree hold the same rank among the same people, and every rank that we state counts, in whatever order we write them.
13. A rank joins people, or rules out a meaning, only if no order of births would allow otherwise.
14. Nobody has two wives, or two husbands, with the same number.
15. A list with no mistakes always gives a tree and a report.

## Other rules
- A brother or sister has the same two parents. A half-brother is a "father's son" or a "mother's son".
- Someone who has remarried needs a line of their own.
- Only the marks decide who may have remarried. So once Rao is marked `(m, remarried)`, Ravi's unnamed father may have two wives, even if Rao is Ravi's son and can't be him. Nor is he joined to Rao where he has to be Rao.
- Of two descriptions that can't both be true, the plainer is kept: one meaning before several, then fewer steps, then the earlier line. One that still lacks a parent's sex waits its turn. A person's own name adds no meaning here if the words couldn't be true of them by the marks alone, as in `Ravi: Ravi's son`. The person of a description that's left out is still in the tree.
- A description that's left out may still give someone a sex, since the list did say it. In "Rao: Ravi's mama; Ravi's parent", the mama is a contradiction, but it makes Rao a man, and so the father.
- A meaning is ruled out only if it's impossible, and not because it's unlikely. Two brothers may marry two sisters.
- A meaning is weighed against all that's linked, and against one other ambiguous description at a time: one of the same person, one that starts from that person, or one of the person it starts from. What only a larger combination would settle is reported as ambiguous.
- A word whose meanings come to the same person by different steps stays ambiguous, as `father | mother's husband` does even where nobody has remarried.
- If the tree already makes one of a description's meanings true, it adds no link and counts as settled.
- An ambiguous description still gives a person the sex that all its remaining meanings agree on. That sex stands even if the description is later found contradictory.
- Apart from such a sex, a description that's left out as contradictory rules out no meaning of another. If it did so before it was found out, everything is decided again without its say, and it may then come out as ambiguous.
- The reason against "Kiran's son" takes Kiran for a father or a mother by the sex in the finished tree. If that's unknown and both are impossible, the report gives one reason: the father's, unless only that one blames a listed person's sex.
- The reason against a marriage to an ancestor names the descendant first. It's given only if no other reason applies: a marriage to a parent has its own words, and where the ancestor married once, someone would be their own ancestor.
- A parent whom no description passes through is left out of the tree, unless brothers and sisters would otherwise have no parent. A description that was already true doesn't count for this.
- "Kept apart" offers an unnamed relative as each person who shares a parent or a spouse with them and could be the same person. It gives each pair once.
- Names, tags and words are compared without regard to case, extra spaces or invisible characters.
- A basic word can't be redefined, and a word can't be defined twice or in terms of itself.
- Two meanings of a word that differ only in wording or in an unused rank are one meaning, and the report uses the first. Meanings that differ in a used rank, or in a marriage's number, are different.
- A meaning says who is older only by `elder` or `younger`, all the way from the person to their relative. "Elder sister's elder brother" does, and "father" and "father's elder brother's son" don't.
- A `man's` or `woman's` between a step to a parent and a step to a child doesn't separate them, so a rank before that word is still unused.
- A meaning with an unused rank is ranked already, so "second elder son", "second younger anna" and "second elder wife" are mistakes.
- A straight apostrophe and a curly one differ in a name or a tag, so a tag has to be written with the same one each time.
- A person has at most one tag, so `Sita [a] [b]` is a mistake. Square brackets mean nothing in the definitions.
- An unknown word or name is a mistake in the file, and stops the run.
- Each person's record has a note with their line of the list, or the path to them if they're a connecting relative. Someone with no name is called "Unknown". Tags aren't part of the name.
- A `/` in a name is written as the look-alike U+2215, since GEDCOM would take it for the start of a surname.
- Invisible characters are dropped from names and notes, except where one follows a letter outside ASCII and isn't a mark of direction.
- The rules for ranks hold whichever comes last: the rank, a link, a join or a sex. That includes a sex from an ambiguous description, which links nobody itself, though a rank may then join an unnamed relative to that person.
- An unnamed son may be Ravi himself, so he's counted among Ravi's brothers only once he's known to differ: by his sex, his age, his one wife, his number among a woman's husbands, or being called a brother. If a rank leaves him no place among them, he is Ravi, unless that would give a listed Ravi a sex.
- An unnamed parent who may have remarried may have other children, so their second son needn't be the other parent's second son.
- A rank that the tree already implies makes a description true, like any other fact. It then counts like any other rank, and gets its seniority line.
- A reason names the rank that's in the way, unless there's one that needs no rank.
- An unnamed relative's path shows the ranks of the description that first met them. `oldest` and `first` are shown as `eldest` wherever the rank is used. A path shows a marriage's number too, and there `first` stays `first`.
- Where the ranks leave no room for every unnamed child to be a different person, the order of the children fits the listed ones. Beyond what ranks require, children whose seniority isn't known are in no meaningful order.
- A word takes a marriage's number only if each of its meanings is a wife or a husband with no number or rank yet, perhaps after `man's` or `woman's`. With `x = wife | sister`, "second x" is the second sister, or a wife with an unused rank.
- A marriage's number isn't a rank, so with `x = second wife's son`, "eldest x" is the second wife's eldest son.
- The rules for a marriage's number hold whichever comes last: the number, a link or a join. A number that the tree already shows makes a description true, and still gets its seniority line. The wife of a man who married once is his first wife.
- A "second wife" of someone who married once is a contradiction, whose reason names the missing mark.
- Each person's marriages are numbered on their own. Rao's second wife may have Rao as her first husband, and one person's numbers are never weighed against another's.
- A wife with no number isn't given one, even if only one is free. Her marriage keeps its place in a record, unless the numbers leave no room for it there, and then it comes later.
- There's no limit on size. A description has a meaning for every choice along it, so a long chain of ambiguous words is slow, and has a long report. So is a list with a thousand unnamed brothers and sisters in one family, since each pair may be one person. So is one parent with many thousands of children among whom there's a rank, or with hundreds of separate counts, and so is one person whose marriages are numbered in many thousands of descriptions.
