# kintree

kintree is a command for a family that keeps a list of its relatives, with entries such as "Ravi's father's elder brother", and wants to load it into a family tree program. You give it the list and your own definitions of the kinship words that you use. It writes the tree as GEDCOM 5.5.1 in UTF-8, the usual format for importing one. It adds unnamed relatives to connect people, joins them when the facts require it, and reports what it couldn't decide or store.

Its [limits](#limits), and [what's proved and what's only tested](#whats-proved-checked-and-tested), are near the end of this page.

## An example
This list is in example/family.txt. Its last two lines have faults on purpose, to show how they're reported.

    # One person on each line.
    Ravi (m)
    Suresh: Ravi's nanna
    Lakshmi [Warangal]: Ravi's amma
    Venkat: Ravi's father's elder brother
    Lakshmi [Guntur]: Venkat's wife
    Anil: Venkat's eldest son
    Rama Rao: Anil's nanna's nanna
    Sastry: Ravi's thatha
    Prasad: Ravi's mama
    Padma: Suresh's amma's amma; Venkat's daughter

The family's words are in example/terms.txt. The list uses these four:

    nanna = father
    amma = mother
    thatha = nanna's nanna | amma's nanna
    mama, mamayya = amma's brother | nanna's sister's husband | spouse's father

From the project's folder, build the program and run it:

    stet build
    tmp/main example/family.txt --terms example/terms.txt --out tmp/family.ged

It writes a tree of ten people to tmp/family.ged, and prints this report:

    Contradictions, left out of the tree:
      line 11: Padma is Suresh's amma's amma
        not Suresh's mother's mother: Suresh's mother (unnamed, line 5) would be their own ancestor
    Ambiguous, so not linked:
      line 10: Prasad is Ravi's mama
        may be Ravi's mother's brother
        may be Ravi's father's sister's husband
        may be Ravi's wife's father
        not Ravi's husband's father: Ravi (line 2) would be both a man and a woman
    Seniority that the tree has no field for:
      line 5: Venkat (line 5) is older than Suresh (line 3): kept only as the order of the children
      line 7: Anil (line 7) is the eldest son of Venkat (line 5)
    Linked to nobody:
      line 10: Prasad
    Settled by the other entries:
      line 9: Sastry is Ravi's thatha: Ravi's mother's father

A thatha may be either grandfather, but Rama Rao is already the father's father, so Sastry is linked as the mother's. Nothing says which kind of mama Prasad is, and Padma can't be her own uncle's grandmother. Those two descriptions are left out, so **this example is meant to exit with 1.**

Without `--out`, the tree goes to standard output. The report goes to standard error.

| Exit code | Meaning |
|-|-|
| 0 | The tree was written, and every description is in it. |
| 1 | The tree was written, without the ambiguous or contradictory descriptions in the report. One that's left out may still give someone a sex, since the list did say it. |
| 2 | A file couldn't be read, or has mistakes, which are listed by line. Nothing was written. |
| 3 | The tree couldn't be written, or it was and the report couldn't. |

## The list
Each line is one person: a name, a colon, and any number of descriptions with `;` between them. Both files are UTF-8, in any script, and a line that starts with `#` is a comment.

    Ravi (m)
    Venkat: Ravi's father's elder brother
    Lakshmi [Guntur]: Venkat's wife
    Lakshmi [Warangal]: Ravi's mother
    Anil: Lakshmi [Guntur]'s son; Rao's son's son
    Rao (m, remarried)
    Ravi's mother's sister

- All that's known of a person goes on their line. Two lines that the facts would make one person are reported as a contradiction, whatever their names.
- A description starts from someone who has a line, anywhere in the list.
- Unless someone has remarried, `(m)` or `(f)` is needed only where no kinship word gives a parent's sex.
- A `[tag]` tells apart people who share a name. Without it, the name is as ambiguous as a word with two meanings. In someone's own description it may mean that person too, unless that's impossible. So with two Ravis, `Ravi: Ravi's father's eldest son` is ambiguous, and `Ravi: Ravi's son` means the other one.
- A tag runs to its matching `]`, and may hold any punctuation, as in `Sita [Lakshmi [Guntur]'s akka; born: 1950]`. It's only a label, so it links nobody and gives no sex. A line whose square brackets don't pair up is a mistake.
- A description by itself lists someone whose name you don't know.

## What the program assumes about families
Without these assumptions, hardly any meaning could be ruled out.
- A marriage is between a man and a woman, and a child's parents are married to each other.
- A brother or sister has the same two parents. A half-brother is a "father's son" or a "mother's son".
- Nobody marries their own ancestor or descendant, however many generations apart, or their brother or sister, even by one parent. Cousins may marry, and so may an uncle and a niece.
- Everyone is taken to have married once, so a father's wife is the mother. Mark anyone else `(m, remarried)` or `(f, remarried)`. Each of that person's children is then from a separate marriage, unless the list gives the other parent or calls them brothers and sisters.
- An unnamed man may have married more than once only if some line is marked `remarried` and isn't marked `f`, and an unnamed woman only if one is marked `remarried` and isn't marked `m`. Only the marks count here, and not a sex that a kinship word gives, so a bare `(remarried)` leaves it open for both sexes, and fewer unnamed relatives are joined.
- There may be relatives whom the list never mentions. So two mentions of "Ravi's father's elder brother" aren't taken for one man, unless something else forces it.

## Your kinship words
Each line defines a word, with `,` between its spellings and `|` between its meanings.

    nanna = father
    babai, chinnanna = nanna's younger brother | mother's younger sister's husband
    menalludu = man's sister's son | woman's brother's son

The basic words are father, mother, parent, husband, wife, spouse, brother, sister, sibling, son, daughter and child. A meaning that starts with `man's` or `woman's` depends on whose relative it is. `elder` (or `older`) and `younger` go before a sibling, or your own word for a cousin, and compare them with the person they're counted from. "Elder son" and "younger wife" don't say who is compared, so they're unused ranks, which are only reported. If a meaning of your word already says who is older, and none says the opposite, then `elder` or `younger` is an unused rank in all of its meanings. So with `anna = elder brother | father's elder brother's son`, "younger anna" may be the younger of the elder brothers, or of those cousins.

## Ranks
A rank says which son or which brother is meant, in a description or a definition. The ranks are `eldest` (or `oldest`, `first`), `second` to `twelfth`, `youngest` and `only`.

    Venkat: Ravi's father's eldest brother
    Padma: Ravi's father's second elder brother's wife
    Gita: Rao's second kodalu

- A rank goes before son, daughter, child, brother, sister or sibling, or before `elder brother` and the like. Before your own word, it goes to each meaning's one step to a child or sibling, so with `kodalu = son's wife`, Gita is the second son's wife.
- Where a meaning has no such step, or several, or is ranked already, the rank is unused and reported. But `first`, a number or `only` that no meaning can use is a mistake, as in "second father" and "only wife".
- Numbers count from the eldest. "Rao's second son" counts all his sons, by any marriage. "Ravi's second brother" counts his full brothers, without Ravi, and doesn't say whether Ravi is older. "Second elder brother" counts only those older than Ravi.
- People you haven't listed count too, but a rank adds nobody: a third son may be alone in the tree. It gives no other child a sex.

Unnamed relatives are joined, and meanings are ruled out, by these rules:
1. One rank among the same people is one person, however it's worded. Where nobody remarried, Rao's second son is his wife's second son, and his daughter's second brother.
2. Everyone who's counted with an `only` is that person.
3. The eldest is older than everyone else counted, the youngest is younger, and a lower number is older than a higher. So an eldest child who's a boy is the eldest son.
4. Nobody has more listed people before them than their number allows. Any elder brother of a second son is the eldest son.

## Numbered marriages
`first` to `twelfth` may go before wife, husband or spouse, in a description or a definition. They may also go before your own word, such as `bharya = wife`, if each of its meanings is a wife or a husband with no number or rank yet, perhaps after `man's` or `woman's`. With `x = wife | sister`, "second x" is the second sister, or a wife with an unused rank.

    Rao (m, remarried)
    Sita: Rao's first wife
    Gita: Rao's second wife
    Sunil: Rao's second wife's son

- One number is one person, and different numbers are different people. So Sunil is Gita's son, and she is also "Rao's second spouse". What would break that is ruled out, and isn't offered under "Kept apart".
- Only someone who may have remarried has a second wife or husband, so Rao still needs his mark.
- A number adds nobody, and says nothing of anyone's age. "Elder wife" and "eldest wife" are unused ranks.
- A number isn't a rank, so with `x = second wife's son`, "eldest x" is the second wife's eldest son.
- A person's record lists their numbered marriages in order, and a man's marriage records are written in that order too.

## The report
| Section | What to do |
|-|-|
| Contradictions | Mend the description, or the lines that the reason names. |
| Ambiguous | Write the meaning that you intend, or add the fact that's missing. |
| Seniority that the tree has no field for | Add dates of birth in your tree program. Each used rank and each marriage's number has a line here, but a comparison that only follows from ranks doesn't. Children are written eldest first where that's known, but a program may not keep the order. |
| Kept apart | If the unnamed relative is one of those people, describe the line through that person's name. If two children have the same unnamed parent, describe one as the other's brother or sister. |
| Linked to nobody | Give them a description, if they should have one. |
| Settled by the other entries | Check that it's the meaning you intended. |

NOTES.md has the finer rules.

## Limits
**Some words may not say what you mean.** The program gives no warning about these.
- "Father's first wife" is the mother if nobody is marked remarried. If she's a stepmother, mark the father.
- Two lines for one person give two people, and a line that starts with `Anil, Sunil:` gives one, who is called "Anil, Sunil".
- With `kodalu = son's wife`, "only kodalu" is the only son's wife. It doesn't mean that just one of several sons has married.
- Adoption isn't told apart from birth.

**Some descriptions stay ambiguous, though you could settle them.**
- `grandson = child's son` never links by itself, since the child's sex isn't known and the child has no line to mark. Write "son's son" or "daughter's son".
- A word whose meanings come to the same person by different steps stays ambiguous, as `father | mother's husband` does even where nobody has remarried.
- A meaning is weighed against one other ambiguous description at a time. What only a larger combination would settle is reported as ambiguous.

**Half-brothers can't be ranked.** Before your own word, a rank is also unused in any meaning whose step to a child comes straight after a step to a parent. So with `half-brother = father's son`, "eldest half-brother" is only reported, and "only half-brother" and "second half-brother" are mistakes. Written out, "father's eldest son" counts all of the father's sons, including the person it starts from.

**What only a longer count of ranks would show may stay apart, ambiguous or unnoticed.** The program doesn't try every order of births, every sex that isn't known, or every way to join unnamed people.
- It doesn't notice that the eldest child has to be either the eldest son or the eldest daughter.
- Rule 4 of the ranks doesn't count a half-brother who's known to be older only because he's older than the person's mother.

**The order in the tree may not be the true one.**
- Children are written in an order that fits their ranks, unless a longer count would have shown that none does, or a short search finds none. So nine or more children can, rarely, be written against their ranks without warning.
- A wife with no number may be written after the second wife, who would then look like the first.

**There's no limit on size, but some lists are slow or give a long report.**
- An ordinary list of 16,000 people takes about a second, and one of 400,000 takes about 40 seconds and 1 GB. With ranks in most of the descriptions, they take about three times as long.
- A description has a meaning for every choice along it, so a long chain of ambiguous words is slow, and has a long report.
- Any two unnamed brothers may be one person. So hundreds of unnamed uncles give a very long report, and a thousand unnamed brothers and sisters in one family are slow too.
- Thousands of people who are described through their cousins' ages can take minutes.
- It's also slow if one parent has many thousands of children among whom there's a rank, or hundreds of separate counts, or if one person's marriages are numbered in many thousands of descriptions.

**Only the files that you name are protected from being overwritten.** That leaves out a file that's piped in, one that someone swaps during the run, and one that the shell writes to with `>` or `>>`.

**The tree hasn't been tried in a real family tree program.**

## What's proved, checked and tested
**Proved**

The proofs start from the entries and meanings that were read. Reading the two files, working out what a word may mean, finding what rules a meaning out, and making the right links for it are only tested.
- A description adds a link only when exactly one of its meanings isn't ruled out, and then by that meaning.
- Trying out a meaning, or looking for people who may be one, changes no person or link.
- A description that isn't linked adds nobody. In a list without ranks, it changes no link, and nothing about a person but their sex. With ranks, a sex that it gives may also join people or put them in order, and so may its own ranks if it was true already. That part is only tested.
- The search for two children with the same rank, or two spouses with the same number, misses no pair among the ranks and numbers that it's given. Giving it all of them, telling that two wordings mean the same people, and acting on what it finds are only tested, as are the other rules for ranks and numbers. So it isn't proved that a rank has only one holder.
- Sorting a person's marriages loses none, and puts none before one with a lower number. That the records then follow this order is only tested.
- The tree has exactly one person for each entry, under that entry's name.
- The GEDCOM text has exactly one record for each person and each marriage of the tree, with the tree's sexes and links and no others. A person and their marriage always point to each other, and nobody is the child of two marriages. How names and notes are spelled there is only tested, as is saving that text.
- Each description that's found ambiguous or contradictory has a line in the report, and a run fails unless the whole report is printed. Once the tree and the report are written, the exit code is 1 if there's such a description, and otherwise 0. The line's wording is only tested, and so is that every other description is true in the tree.
- All the work between reading the files and writing the results comes to an end. That doesn't say how long it takes, or that it can't end in a crash.
- The tree is saved only after the system has said that `--out` is neither the list nor the definitions, and no other file is written.

**Checked on every run, before anything is written**
- Nobody is their own ancestor. It's proved that no tree which passes this check has such a loop.
- No two listed people have been joined, whatever their names.
- Nobody has two wives, or two husbands, with the same number.
- Following the ranks ends within a number of rounds that's set by the number of people.
- No name or note has a line break, which could let it pass for a record.

**Only tested**
- A separate, plain model in src/testing/ reads random lists of up to six people, with tags, eldest and youngest, numbered marriages, shared names, lines without a name and every basic word. It checks that:
  - placeholders are joined just when the facts require it, and each description that isn't reported as left out is true in the written tree;
  - nobody in the written tree is married to their own ancestor;
  - each listed person has a sex only if the list gives it, and has each one that their marks or the kept descriptions give;
  - contradictions are real ones, and each reason in the report is a real obstacle;
  - a description that's left out as contradictory settles no other, except by a sex that it gives;
  - every section of the report has the lines that it should and no others, children are in order of seniority, and numbered marriages are in order.
- On random lists with numbered ranks and `only` too, the program joins, orders and rules out at least what the model does by the four rules above.
- A rank joins people or rules out a meaning only if no order of births would allow otherwise. That's tested on true lists of made-up families, which must give no contradiction, no false link and no listed child out of place. Some have shared names, half-brothers, ranks before the family's own words, or an uncle who marries a niece.
- On shuffled lists whose ranks follow from each other, each holder is written in their place, and a second claim to a rank is never kept along with the first.
- Rewording the tags of a random list changes nothing in the tree, the report or the exit code but the tags themselves.
- A list with no mistakes gives a tree and a report, and doesn't crash. That's tested on all of those lists.
- The command prints that tree and report, and a failing disk leaves the old tree or the new one.
- A tree of 16,000 listed people is checked against the made-up family that they came from, with and without ranks and numbered marriages.
- The GEDCOM is read back by the tests' own readers.
