#!/usr/bin/env python3
"""Makes up a large family, describes it truthfully, and checks the built program's tree against it.

It does so twice, the second time with a rank or a number in most descriptions that can take one.
A true list must give no contradiction, and every link in the tree must be true of the family.
"""
import os
import random
import re
import subprocess
import sys
from collections import defaultdict

SIZE = int(sys.argv[1]) if len(sys.argv) > 1 else 20_000
TERMS = {
    "thatha": ["father's father", "mother's father"],
    "pedananna": ["father's elder brother", "mother's elder sister's husband"],
    "babai": ["father's younger brother", "mother's younger sister's husband"],
    "mama": ["mother's brother", "father's sister's husband", "spouse's father"],
    "atta": ["father's sister", "mother's brother's wife", "spouse's mother"],
    "vadina": ["elder brother's wife", "spouse's sister"],
}
PLAIN = ["father", "mother", "spouse", "son", "daughter", "brother", "elder sister",
         "father's elder brother", "brother's wife", "sister's son", "father's wife"]
NUMBERS = "eldest second third fourth fifth sixth seventh eighth ninth tenth eleventh twelfth".split()
rng = random.Random(1)

# People are numbered so that elder children come first.
is_male, parents, spouses, children = [], {}, defaultdict(list), defaultdict(list)


def new_person(male):
    is_male.append(male)
    return len(is_male) - 1


def grow_family():
    generation = [new_person(True)]
    while len(is_male) < SIZE:
        born = []
        for person in generation:
            if len(is_male) >= SIZE or len(spouses[person]) > 0:
                continue
            for _ in range(2 if rng.random() < 0.03 else 1):
                spouse = rng.choice(generation)  # Some marry a cousin.
                if (is_male[spouse] == is_male[person] or spouses[spouse]
                        or set(parents[spouse]) & set(parents[person])):
                    spouse = new_person(not is_male[person])
                spouses[person].append(spouse)
                spouses[spouse].append(person)
                for _ in range(rng.randint(2, 6)):
                    child = new_person(rng.random() < 0.5)
                    parents[child] = (person, spouse) if is_male[person] else (spouse, person)
                    children[person].append(child)
                    children[spouse].append(child)
                    born.append(child)
        generation = born


def relatives(person, word):
    noun = word.split()[-1]
    if noun in ("father", "mother"):
        found = parents.get(person, ())
    elif noun in ("husband", "wife", "spouse"):
        found = spouses[person]
    elif noun in ("son", "daughter"):
        found = children[person]
    else:
        found = [other for other in (children[parents[person][0]] if person in parents else [])
                 if other != person and parents[other] == parents[person]
                 and not word.startswith("elder" if other > person else "younger")]
    male = noun in ("father", "husband", "son", "brother")
    return [other for other in found if noun == "spouse" or is_male[other] == male]


def follow_with_ranks(person, phrase):
    """Returns one relative whom the words lead to, if there is one, and the words with true ranks."""
    words = []
    for word in phrase.split("'s "):
        is_spouse = word in ("husband", "wife", "spouse")  # These are in the order they married.
        found = relatives(person, word) if is_spouse else sorted(relatives(person, word))
        if not found:
            return [], phrase
        at = rng.randrange(len(found))
        person = found[at]
        if word.split()[-1] in ("son", "daughter", "brother", "sister") and rng.random() < 0.8:
            ranks = [NUMBERS[at]] + ["youngest"] * (person == found[-1]) + ["only"] * (len(found) == 1)
            word = f"{rng.choice(ranks)} {word}"
        elif is_spouse and rng.random() < 0.8:
            word = f"{NUMBERS[at] if at > 0 else 'first'} {word}"
        words.append(word)
    return [person], "'s ".join(words)


def describe(listed, with_ranks):
    descriptions = defaultdict(list)
    for anchor in listed:
        for phrase in rng.sample(PLAIN, 4) + rng.sample(sorted(TERMS), 2):
            reached = [anchor]
            for word in rng.choice(TERMS.get(phrase, [phrase])).split("'s "):
                reached = [other for person in reached for other in relatives(person, word)]
            if with_ranks and phrase not in TERMS:
                reached, phrase = follow_with_ranks(anchor, phrase)
            if reached:
                descriptions[rng.choice(reached)].append(f"Name{anchor % 50} [{anchor}]'s {phrase}")
    return descriptions


def read_links(gedcom):
    """Returns the names, and each link as (person, word, relative)."""
    names, links = [], []
    for record in gedcom.split("\n0 "):
        if "@ INDI\n" in record:
            names.append(re.search(r"1 NAME (.*)", record)[1])
        husband, wife, born = ([int(n) - 1 for n in re.findall(rf"1 {tag} @I(\d+)@", record)]
                               for tag in ("HUSB", "WIFE", "CHIL"))
        links += [(a, "wife", b) for a in husband for b in wife]
        links += [(a, "father", b) for a in born for b in husband]
        links += [(a, "mother", b) for a in born for b in wife]
    return names, links


def check_links(listed, people_count, links):
    """Narrows down which real people each record could be, and fails if one has nobody left."""
    could_be = {record: {person} for record, person in enumerate(listed)}
    backward = {"wife": spouses, "father": children, "mother": children}
    has_changed = True
    while has_changed:
        has_changed = False
        for a, word, b in links:
            for known, other in ((a, b), (b, a)):
                if known not in could_be:
                    continue
                fits = {relative for person in could_be[known]
                        for relative in (relatives(person, word) if known == a
                                         else backward[word][person])}
                narrowed = fits & could_be.get(other, fits)
                assert narrowed, f"I{b + 1} isn't really the {word} of I{a + 1}"
                has_changed |= narrowed != could_be.get(other)
                could_be[other] = narrowed
    assert len(could_be) == people_count, "a connecting relative connects nobody"


def check_run(listed, with_ranks):
    descriptions = describe(listed, with_ranks)
    with open("list", "w") as file:
        for person in listed:
            mark = "(remarried)" if len(spouses[person]) > 1 else ""
            file.write(f"Name{person % 50} [{person}] {mark}: {'; '.join(descriptions[person])}\n")

    run = subprocess.run([os.environ["PROGRAM"], "list", "--terms", "terms"],
                         capture_output=True, text=True, timeout=300)
    assert run.returncode == 1 and run.stderr.startswith("Ambiguous"), run.stderr[:2000]
    assert "\nSettled by the other entries:\n" in run.stderr
    assert (") is the second son of " in run.stderr) == with_ranks
    assert (") is the second wife of " in run.stderr) == with_ranks
    names, links = read_links(run.stdout)
    assert names[:len(listed)] == [f"Name{person % 50}" for person in listed]
    assert set(names[len(listed):]) == {"Unknown"}
    assert len(links) > len(listed)
    check_links(listed, len(names), links)


grow_family()
listed = [person for person in range(len(is_male))
          if len(spouses[person]) > 1 or rng.random() < 0.8]
rng.shuffle(listed)
with open("terms", "w") as file:
    file.writelines(f"{word} = {' | '.join(meanings)}\n" for word, meanings in TERMS.items())
check_run(listed, with_ranks=False)
check_run(listed, with_ranks=True)
