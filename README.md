# harborradio

A time-slotted radio layer in which tugs reserve their own future slots, with no base station. SPEC.md has the brief, and NOTES.md the rules.
