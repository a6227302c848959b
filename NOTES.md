# Notes

## Open questions
- **Who names a pairing?** Here people do: a bill's drafters, or the clerk who imports an earlier law. The service then counts it in every published provision, and the counts say what's customary. It doesn't guess phrases, so a term that nobody has ever paired isn't checked.
- **Is a plural the same term?** Here it isn't, since "damage" and "damages" differ in law. So "vessels" is neither counted nor checked as "vessel", and needs a pairing of its own.
- **How far does a definition reach?** Here a term is defined if the bill or any published law lists it as defined. That's the cautious reading, and a large statute book will give revisers more to settle than if each definition stayed within its own law.
- **Does a term count inside a longer one?** Here it does, so "motor vehicle" contains "vehicle".
- **Should an earlier law be checked as it's imported?** Here it isn't, since it's law already.

## Rules that must always hold
1. A bill can't be published with an unsettled conflict over a defined term.
2. A pairing's public count is the number of published provisions that contain both its terms.
3. A draft adds nothing to the counts, and the public can't see it.
4. Editing either side of a provision reopens the findings that were settled for it.
5. Both versions are published together and whole, and never change afterward.
6. Only a language's drafter writes that version, and only the reviser settles and publishes.
7. Neither language is the original: swap the two, and the same places are flagged.
