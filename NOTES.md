# Notes

## Rules that must always hold
1. A bill can't be published with an unsettled conflict over a defined term.
2. A pairing's public count is the number of published provisions that contain both its terms, in any of their public forms, whichever version stored them.
3. A draft changes no public count and no other bill's findings, and outsiders can't tell what it says or lists, or what its forms are. Settlements and the team's names are never public.
4. Editing either side of a provision reopens the findings that were settled for it.
5. Both versions are published together and whole, at the revision that the reviser read. A published bill's text and team never change, and it can't be discarded. It keeps the findings that it had just before, none of which is blocking.
6. Only a language's drafter writes that version, and only the reviser gives the bill's forms, settles and publishes.
7. Neither language is the original: swap the two, and the same places are flagged.
8. A counterpart that no law defines never displaces one that a law does.
9. A pairing becomes public just when a law is added that lists and contains it, by its own forms and that day's public ones. It's then in the concordance for good, with its definition if it has one, even at a count of 0. A later form makes no private pairing public.
10. Nothing that a drafter does to a list of terms removes or changes a blocking finding, or keeps a guarded term from being checked, then or later. That goes by the forms of the day: a later form is accepted even if it puts a guarded term inside a listed pairing, and the pairing stays listed.
11. A public form's term is in the concordance. Only the clerk or a new law makes a form public, and only the clerk withdraws one.
12. A term is checked in a provision just if one of its uses there is outside every other known term. Likewise a counterpart is found just if one of its uses is outside the same term's other counterparts, so one is never read as two.
13. A newly added clerk may delete any earlier clerk, and no clerk may delete themselves or a later one. Restarting with a name that's been used changes no password, revives no account and gives nobody more rights.

## Other rules

### Terms
- Terms match as whole words, in order, and not across punctuation. Accents matter, but case, spacing, ligatures and soft hyphens don't.
- Terms are shown in lower case, with the usual spacing around a mark, and not the one that was typed. So "workers' union" and "2,5" come back as they are, but "GST/HST" is "gst / hst".
- A term is defined or guarded in one language, so guarding the English "port" doesn't guard the French one.
- Only words decide whether one use or term is inside another, and not a mark at either end. So "inc" and "inc." are each checked, and with "inc." guarded a drafter may list "inc", but not "acme inc" or "inc tax".
- A drafter's refusal names one guarded term. The pairing's own two terms come before any that's inside them, and English comes before French.
- A bill may be published with a definition or a pairing that it never uses, which stays private. An import that lists one is refused.

### Forms
- A bill's forms are apart from the public ones. Giving it one that's already public raises its revision. The bill keeps and shows that form if the clerk withdraws it, and publishing the bill makes it public again.
- A form that stayed private at publication stays so, even if its term joins the concordance later.
- A form of a term that's unknown or has been unlisted can still be withdrawn. If the bill already has it, giving it again changes nothing.
- A form that matches its own term gets 400 even when it's being withdrawn.
- Forms are sorted as they're shown, by code point.

### Bills and findings
- A provision is numbered like 12 or 12.1, and sorted as a decimal. It's removed when both sides have been erased.
- Saving the same text or title again isn't an edit. Undoing an edit doesn't bring settlements back.
- A new title or citation needs a visible character. A placeholder such as "?" will do, and can be published.
- A change to a bill gets 404 if the caller can't see the bill, then 403 if it's someone else's part, and only then 409 `published`. So on a published bill, a drafter still gets 403 for a listing that would be the reviser's.
- A page of findings ends between two provisions, so it may run past its `limit`.
- A settlement covers the conflict as the reviser saw it. If another law, a form or a draft's list changes what's found or expected, or whether it's over a defined term, the finding is open again under a new id, and the old id gets 409. The settlement comes back when its conflict does, unless the provision was edited or the reviser ruled on that term again meanwhile.

### Imported laws
- An earlier law isn't checked as it's imported, and keeps its provisions in the order that they were sent. No law can be repealed or corrected, so a mistaken import stays in the counts.
- A citation can be imported once. Citations are compared as terms are, so "1990, c. 1" is "1990,C.1", but not "1990, ch. 1". Nothing else is compared, so a law is counted again if it's imported under its French citation, or after it was published here as a bill.

### People
- The clerk may make a former drafter the reviser, who can then settle and publish what they wrote.
- A member's `role` is 0, the first clerk's is 1, and each clerk who's added after that gets the next number.
- Deleting a member disables their account for good, and their name stays on what they settled.
