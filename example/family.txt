# One person on each line.
Ravi (m)
Suresh: Ravi's nanna
Lakshmi [Warangal]: Ravi's amma
Venkat: Ravi's father's elder brother
Lakshmi [Guntur]: Venkat's wife
Anil: Venkat's eldest son
Rama Rao: Anil's nanna's nanna
Sastry: Ravi's thatha
Prasad: Ravi's mama
Padma: Suresh's amma's amma; Venkat's daughter
