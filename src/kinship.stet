// The basic relationships, which every other kinship word is defined by.

pub type Sex = male | female
