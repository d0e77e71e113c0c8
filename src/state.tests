// The table of choices is private, so rules.tests needs these to break its rules.

pub fn empty() -> State { State {} }

pub fn remove_choice(edit db: State, number: Int, id: Str) { db.choices.remove((number, id)) }
