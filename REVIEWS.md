# Reviews

## 2027-01-07, at b47a791

### What was tried
- About 130 lists by hand: numbered marriages, ranks before the family's own words, namesakes, odd punctuation and Telugu names.
- About 640,000 true lists of made-up families, some with remarriages and marriages among kin. Each was checked for false contradictions, false links and the order of children and marriages, and run again in reverse order. They led to bug 1, and gave no false link or misplaced marriage.
- About 280,000 random lists that needn't be true. None crashed or was slow.
- `--out` through links, `/dev/stdin` and `/dev/stdout`, a full disk, UTF-16, an empty list, and the tree piped back in as a list.

### Bugs, worst first

**1. Two people can both be the eldest child, with exit 0.**

    Rao (m)
    Gita: Rao's eldest daughter; Anil's younger sister
    Anil: Rao's eldest son; Rao's eldest child
    Kiran: Rao's eldest child

- Right: line 4 is a contradiction, and the exit code is 1, by rule 12 in NOTES.md. It takes no longer count, since the two have the same rank in the same words. The program says so itself if Anil's two descriptions change places.
- Seen: exit 0, and the children are Kiran, Anil, Gita. The report has both `Anil (line 3) is the eldest child of Rao (line 1)` and `Kiran (line 4) is the eldest child of Rao (line 1)`.
- `Kiran: Anil's elder sibling` on line 4 is accepted too.

A true list is harmed as well:

    Rao (m)
    Kiran: Rao's child
    Gita: Rao's eldest daughter; Anil's younger sister
    Anil: Rao's eldest son; Rao's eldest child

- Right: Anil is written first, since README.md says that the order fits the ranks.
- Seen: exit 0, and the children are Kiran, Anil, Gita, though the report calls Anil the eldest child. The random lists gave such wrong orders for "second child" and "second sibling" too.

**2. "Younger anna" links a brother as a cousin, if the word also covers a cousin.** The definition is `anna = elder brother | father's elder brother's son`.

    Ravi (m)
    Anil: Ravi's younger anna

- Right: it's ambiguous, with no link and exit 1, by rule 3. Anil may be the younger of Ravi's elder brothers, which is how README.md reads "younger anna", and no other entry rules that out.
- Seen: exit 0. Anil is linked as the cousin, with four unnamed relatives, and it's listed under "Settled by the other entries".
- With `Suresh: Ravi's father` and `Anil: Ravi's younger anna; Suresh's son`, the true list is called a contradiction: `Ravi (line 1) would be older than themselves`. That's against rule 9.
- "Elder thammudu" is linked as the cousin in the same way, with `thammudu = younger brother | father's younger brother's son`.

**3. "Eldest younger half-brother" is taken as impossible, so a half-brother gets the wrong mother.** The definitions follow NOTES.md: `half-brother = father's son` and `thammudu = younger brother | younger half-brother`.

    Rao (m, remarried)
    Sita: Rao's first wife
    Gita: Rao's second wife
    Ravi (m): Sita's son
    Anil: Ravi's eldest thammudu

- Right: it's ambiguous, as it is without "eldest". Anil may be Gita's son, born next after Ravi, so rules 3 and 13 allow no link.
- Seen: exit 0, and Anil is Sita's son, "Settled by the other entries".
- The true line `Anil: Gita's son; Ravi's eldest younger half-brother` is called a contradiction: `Ravi (line 4) would be older than Anil (line 5), though Anil (line 5) is the eldest son of Rao (line 1)`. The list never calls him that.
- README.md does say that a rank goes to a meaning's one step to a child. But read that way, these words could never be true of any man's half-brother.

### For the owner to decide
README.md or NOTES.md allows each of these, but they could hurt.
- **A "first wife" becomes the mother if the `remarried` mark is forgotten.** `Ravi (m)` and `Gita: Ravi's father's first wife` make Gita Ravi's mother, with exit 0 and no warning. People mostly say those words of a stepmother. "Second wife" does point out the missing mark.
- **Three eldests are accepted.** Anil as `Rao's eldest child`, Sunil as `Rao's eldest son` and Gita as `Rao's eldest daughter` give exit 0, though they can't all be true.
- **A second wife can be written first.** For a remarried Rao, `Gita: Rao's second wife` and then `Sita: Rao's wife` put Gita's marriage first, so a tree program would show her as the first wife.
- **"Grandson" never links by itself.** With `grandson = child's son`, the report waits to know "whether the parent is (m) or (f)", but that parent has no line to mark.
- **A list that's piped in can be overwritten.** `cat list | kintree /dev/stdin --out list` replaces the list with the tree, with exit 0.
- **Hundreds of unnamed uncles give a report too long to read.** 400 lines of "Ravi's father's elder brother's son" give 3.8 MB in 3 s, and take 7 to 9 s if there are ranks among them.

## 2027-01-07, second review, at 0740069

The code is the same as at b47a791, so the three bugs above are still there.

### What was tried
- About 140,000 true lists of made-up families, written in 32 words of the family's own. They had words with several meanings, ranks before those words, elder and younger cousins, shared names, remarriages and marriages among kin. None gave a false contradiction, a false link or a false sex.
- About 230,000 such lists with false descriptions mixed in. Two of them crashed, as in bug 1.
- About 270,000 true lists of one man's 5 to 12 children, to see whether they're written in an order that fits their ranks.
- Times for 100 to 16,000 people, with ambiguous words, cousins' ages and many namesakes.
- By hand: repeated lines, people described from themselves, look-alike apostrophes, long Telugu names, and `--out` through a hard link, `..` and `/dev/fd/3`.

### Bug

**1. A true list crashes the program, and no tree is written.** A man's second wife is his niece, and is younger than his son. The definition is `cousin = father's sister's daughter`.

    Rao (m, remarried)
    Sita: Rao's first wife
    Gita: Rao's second wife; Anil's younger cousin
    Anil: Sita's son
    Kiran: Gita's son
    Sunil: Gita's son; Rao's second son

- Right: exit 0, with Anil as Sita's son, and Sunil and then Kiran as Gita's. README.md lets an uncle marry a niece, and the list is true if the births were Anil, Gita, Sunil, Kiran. The program writes that tree if "younger" is taken out of line 3.
- Seen: exit 101, with no tree and no report. It prints ``Panic at src/family_queries.stet:83 "`link` refuses a loop of births"``, which names no line of the list.

Lists that compare nobody's age can crash too, though the ones found have far less likely marriages. This one needs no definitions, and stops with `Panic at src/family_households.stet:29 "a loop of ages is looked for first"`. It should give a tree and a report.

    Anil: Gita's son
    Kiran: Mani's child
    Sunil: Kiran's parent's second child; Gita's eldest child's parent's son
    Mani
    Gita (f, remarried): Kiran's father's son's daughter
    Rao (m, remarried)

### For the owner to decide
README.md or NOTES.md allows each of these, but they could hurt.
- **A namesake takes over a description of oneself.** `Ravi: Ravi's father's eldest son` says that Ravi is the eldest. If another line is `Ravi: Uma's husband`, the two Ravis become brothers, with exit 0 and nothing under "Ambiguous" or "Settled by the other entries".
- **Someone who's written twice becomes two people, with no warning.** Two lines of `Anil: Ravi's brother` give Ravi two brothers called Anil, with exit 0. `Anil, Sunil: Ravi's son` gives one son called "Anil, Sunil".
- **"Only kodalu" means the only son's wife.** With `kodalu = son's wife`, the lines `Anil: Rao's son` and `Gita: Rao's only kodalu` marry Gita to Anil, with exit 0. The family may mean that just one of several sons has married. In the same way, with `half-brother = father's son`, "Ravi's only half-brother" is a contradiction if Ravi is a man.
- **When the search for an order gives up, the report doesn't say so.** About 1 in 1,600 of the true lists with 9 to 12 children had a child written later than their rank allows, and none with fewer did. The list below gives exit 0, with Indu written as the fourth daughter and Hari as the fourth son. An order that fits is Sunil, Uma, Kiran, Hari, Indu, Lata, Anil, Gita, Sita.

      Rao (m)
      Uma (f): Rao's daughter
      Sita (f): Rao's daughter
      Lata (f): Rao's daughter
      Anil (m): Rao's son; Gita's elder brother
      Sunil (m): Rao's son; Indu's elder brother
      Gita (f): Rao's fourth daughter
      Hari (m): Rao's third son
      Indu (f): Rao's second daughter; Kiran's younger sister
      Kiran (m): Rao's son

- **Thousands of people who are mostly described through cousins are slow.** A true list of 4,000 people with three descriptions each, full of ranks and of elder and younger cousins, took 99 s. With a few false descriptions mixed in, it hadn't finished after 7 minutes. A plainer list of 16,000, with ranks and 3,000 younger cousins, takes about a second.
