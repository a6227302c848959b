# Notes

## Rules that must always hold
1. A bill can't be published with an unsettled conflict over a defined term.
2. A pairing's public count is the number of published provisions that contain both its terms, in any of their public forms, whichever version stored them.
3. A draft adds nothing to any count, and outsiders can't tell what it says or lists. Until a bill is published, its forms show nowhere else, and change no public count and no other bill's findings.
4. Editing either side of a provision reopens the findings that were settled for it.
5. Both versions are published together and whole, at the revision that the reviser read, and never change afterward.
6. Only a language's drafter writes that version, and only the reviser gives the bill's forms, settles and publishes.
7. Neither language is the original: swap the two, and the same places are flagged.
8. A counterpart that no law defines never displaces one that a law does. Where the concordance has defined pairings for a term, the customary counterpart is the most published of those, or all that tie, even at a count of 0. Otherwise it's the most published of those that a law or the bill lists. Both go by the public forms and the bill's own.
9. A published bill's findings are those that it had just before it was published. They never change, and none of them is blocking.
10. A pairing that a law lists and contains, by its own forms and those that were public when it was added, is in the concordance for good, with its definition if it has one. It stays even at a count of 0, and a later form makes no private pairing public.
11. Nothing that a drafter does to a list of terms removes or changes a blocking finding. Once a term is guarded in a bill, no drafter's change to that bill's list keeps it from being checked, then or later. That goes by the forms of the day: a later form is accepted even if it puts a guarded term inside a listed pairing, and the pairing stays listed.
12. A public form's term is in the concordance. Only the clerk or a new law makes a form public, and only the clerk withdraws one.
13. Wherever a provision uses a term outside any longer known term, that term is checked. A term has no finding in a provision if each of its uses there is inside a use of another known term.
14. One counterpart is never read as two. A counterpart isn't found in a provision if each of its uses there is inside a use of another counterpart of the same term.
15. A newly added clerk may delete any earlier clerk, and no clerk may delete themselves or a later one. Restarting with a name that's been used changes no password, revives no account and gives nobody more rights.

## Other rules
- People name the pairings: a bill's team, or the clerk who imports an earlier law. The service doesn't guess phrases, so a term that nobody has paired isn't checked.
- People give the forms too, so "vessels" is neither counted nor checked as "vessel" until someone gives it as a form.
- A bill's forms are apart from the public ones. Giving it one that's already public raises its revision. The bill keeps that form if the clerk withdraws it, and publishing the bill makes it public again.
- A bill's form whose term has been unlisted can still be withdrawn, or given again, which changes nothing.
- A form that matches its own term gets 400 even when it's being withdrawn. Withdrawing a form of an unknown term succeeds.
- A published bill still shows its own forms, whatever has become of the public ones. One that stayed private stays so, even if its term joins the concordance later.
- Forms are sorted as they're shown, by code point.
- A term is checked once in a provision, however often it's used there. So with vessel/bâtiment defined, "A vessel may tow a vessel." / "Le bâtiment peut remorquer un navire." has no finding unless vessel/navire is listed.
- A term counts inside a longer one, so "motor vehicle" contains "vehicle" for counts, weights, contexts and what a law contains. It isn't checked there, but it's found as a counterpart, unless the longer one is a counterpart of the same term.
- Only words decide whether one use is inside another, and not a mark at either end. So "inc" and "inc." are each checked, and both are inside "acme inc".
- A use inside a longer form of the same term is still checked.
- For a drafter's listing, too, only words decide whether a guarded term is inside another. So with "inc." guarded, they may list "inc", but not "acme inc" or "inc tax".
- A drafter's refusal names one guarded term. The pairing's own two terms come before any that's inside them, and English comes before French.
- A change to a bill gets 404 if the caller can't see the bill, then 403 if it's someone else's part, and only then 409 `published`. So on a published bill, a drafter still gets 403 for a listing that would be the reviser's.
- A drafter's listing may leave an advisory finding's term only inside longer ones, unless that term is guarded.
- A law's definition reaches every bill: a term is defined if the bill or any published law lists it as defined.
- An earlier law isn't checked as it's imported.
- A law can't be repealed or corrected, so a mistaken import stays in the counts.
- Terms match as whole words, in order, and not across punctuation. Accents matter, but case, spacing, ligatures and soft hyphens don't. Nor does the shape of an apostrophe or a hyphen, among those that README.md lists.
- Terms are shown in lower case, with the usual spacing around a mark, and not the one that was typed. So "workers' union" and "2,5" come back as they are, but "GST/HST" is "gst / hst".
- A term is defined because a list of terms says so, and not because of how a provision is worded.
- A term is defined or guarded in one language, so guarding the English "port" doesn't guard the French one.
- A pairing becomes public when a law is added that both lists it and contains it. Until then it changes no other bill's findings. A bill may be published with a definition or a pairing that it never uses, which stays private. An import that lists one is refused.
- If a look-alike mark hid a listed pairing in its own law, the pairing becomes public, with its definition, when older data is matched again.
- Saving the same text again isn't an edit, and nor is changing a form. Undoing an edit doesn't bring settlements back.
- A settlement covers the conflict as the reviser saw it. If another law, a form or a draft's list changes what's found or expected, or whether it's over a defined term, the finding is open again under a new id, and the old id gets 409.
- A settlement comes back when its conflict does, unless the provision was edited or the reviser ruled on that term again meanwhile.
- Once older data is matched again, a draft's settlement holds if its finding reads as before. If a term in it is respelled, or it's now over a defined term, it's open again.
- A published bill's list of terms isn't matched again, so like its findings it keeps the spelling that it had.
- Advisory findings don't stop publication. Settlements and the team's names are never public.
- A provision is numbered like 12 or 12.1, and sorted as a decimal. It's removed when both sides have been erased. An imported law keeps the order that it was sent in.
- A page of findings ends between two provisions, so it may run past its `limit`.
- A citation can be imported once. Citations are compared as terms are, so "1990, c. 1" is "1990,C.1", but not "1990, ch. 1". Laws that are already here all stay, even if their citations have become the same.
- Only citations are compared on import. So a law is counted again if it's imported under its French citation, or after it was published here as a bill.
- A new title or citation needs a visible character. A placeholder such as "?" will do, and can be published.
- The clerk may make a former drafter the reviser, who can then settle and publish what they wrote.
- A published bill can't be edited, reassigned or discarded.
- A member's `role` is 0, the first clerk's is 1, and each clerk who's added after that gets the next number.
- Deleting a member disables their account for good, and their name stays on what they settled.
- A bill or a law has at most 5,000 provisions, 4 MB of text, 2,000 pairings and 4,000 different forms. One side of a provision has at most 20,000 bytes.
