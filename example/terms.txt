# Telugu kinship words, as one family uses them. Change them to suit yours.
nanna = father
amma = mother
anna = elder brother
akka = elder sister
thammudu = younger brother
chelli = younger sister
thatha = nanna's nanna | amma's nanna
nanamma = nanna's amma
ammamma = amma's amma
pedananna = nanna's anna | amma's akka's husband
peddamma = amma's akka | nanna's anna's wife
babai, chinnanna = nanna's thammudu | amma's chelli's husband
pinni = amma's chelli | nanna's thammudu's wife
mama, mamayya = amma's brother | nanna's sister's husband | spouse's father
atta = nanna's sister | amma's brother's wife | spouse's mother
menalludu = man's sister's son | woman's brother's son
cross brother = amma's brother's son | nanna's sister's son
bava = elder cross brother | akka's husband | spouse's anna
