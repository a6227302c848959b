# Reviews

## 2027-01-08, at 56b1006

**No bug was found.** Some of the gaps that README.md and NOTES.md name can hurt a user, and are listed below for the owner to decide.

### What was tried
All of it went through the built server.

- 10,500 random steps against a model written for this review, with nested terms, marks, forms, listings, settlements, imports, publications and restarts. Every finding, count, context total and refusal agreed.
- Odd spaces and marks, footnote signs, the longest terms and citations, bad JSON, bad provision numbers and mangled page cursors.
- A stranger, a drafter, the clerk and a deleted member on a bill's routes. Publishing raced against an edit, a discard and itself, and one import was sent six times at once.
- Killing the server during imports, each of which was then whole or absent. A second server on the same data, and the two scripts that open older data.
- The largest bill on top of 150,000 provisions (published in 2 s), contexts among 200,000 (0.6 s), and 2,000 settlements in one provision.

### For the owner to decide, worst first
"Law P" is TICKET.md's, which defines officer/dirigeant and Council/Conseil.

1. **One drafter can get round the 403 for a longer term in three requests.** This is NOTES.md's open question, but it needs no foresight. With law P, "An officer signs." / "Un cadre signe." is blocked, and the English drafter gets 403 for listing "an officer"/"un cadre". They write "x" as their side, list it, and write their text back. The bill then has no findings, and is published with nothing settled.
   - It reaches other teams for good. Another draft's "An officer leaves." / "Un employé part." went from blocking to advisory, and was published too.
   - It also works after a settlement. Once the reviser has settled the finding, a drafter may list the pairing. Reopening it then gets 409, and editing the provision reopens nothing.
2. **A pairing that's listed before its term is defined can become the custom.** A drafter lists vessel/le. The clerk then imports a law that defines vessel/bâtiment, in which "le" is with "vessel" three times and "bâtiment" twice. "A vessel may dock." / "Le navire peut accoster." has no findings, and is published. After that, the correct "No vessel may dock." / "Nul bâtiment ne peut accoster." is blocked, with `expected` ["le"]. Nothing takes a pairing out of the concordance.
3. **A law's definition loses to an older, commoner pairing, without the bill listing anything.** One law has vessel/navire twice, not defined. A later one defines vessel/bâtiment, and has it once. "A vessel docks." / "Un navire accoste." has no findings and is published, while "Un bâtiment accoste." is blocked.
4. **One counterpart anywhere on the other side satisfies every use of a term.** With law P, neither of these has a finding:
   - "The Council advises the Treasury Board." / "Le comité conseille le Conseil du Trésor.", where the only "Conseil" is the Treasury Board's.
   - "An officer may replace an officer." / "Un dirigeant peut remplacer un cadre."
5. **A law can be counted again, for good.** The same law was accepted as "S.C. 1990, c. 1", as "S.C. 1990, c. 1." with a full stop, and as "L.C. 1990, ch. 1". Its pairing's count went from 1 to 3, and no import can be undone.
6. **A plural isn't checked until someone gives it as a form, and a form can block correct text.** With law P, "Officers sign." / "Les cadres signent." has no findings. With court/cour defined, course/cours known and "cours" as a form of "cour", "The course ends." / "Le cours finit." is blocked.
7. **A drafter can end up revising their own text.** After the clerk swapped the French drafter and the reviser, the former drafter settled their own blocking finding and published the bill.
8. **A bill within the limits can be too large to publish, though only a contrived one was.** It had 5,000 provisions with 130 terms on each side, each with about 110 known counterparts, and nothing blocking. Publishing took 49 s and got 413 `too_large`. The draft was unharmed.

## 2027-01-08, a second review, at 12784e6

**No bug was found.** The code is the same as above, so this review looked where that one didn't. It found six more gaps for the owner to decide.

### What was tried
All of it went through the built server.

- Accounts: odd names and passwords, changing a password, signing out, and replacing the clerk. Writes repeated under an idempotency key, and whether a draft's words reach the log (they didn't).
- Four earlier versions, built from 09acefe, 12e60ad, a2e7083 and 924f8b1. Random data that each had saved, or all four in turn, opened with true counts and the published findings that README.md promises, and its drafts could be published.
- The data file cut short, emptied, missing or damaged, and its folder linked or replaced while in use. Files that couldn't grow, and too little memory. The server either refused to start or to write, or kept every law that it had accepted.
- 300 races each of settling against an edit, reopening against publication, and a public form against publication.
- 30,000 random terms of unusual Unicode, each of which was found again by the spelling that's shown. Control characters, and thousands of accents on one letter.
- 64 readers at once on 300,000 provisions (under 2 s for all). Discarding and publishing a bill with 40,000 settlements of 2,000 bytes (under a second).
- Every page of bills, laws, pairings, findings and contexts, the last with imports between pages. README.md's example.

### For the owner to decide, worst first
"The law" has only "An officer signs." / "Un dirigeant signe.", and defines officer/dirigeant.

1. **One bill's settled exceptions can overturn a law's definition for every team.** This is the first review's item 3, reached by ordinary settling. With the law, a reviser lists officer/cadre, settles two provisions that use it, and publishes. Another team's correct "An officer leaves." / "Un dirigeant part." went from no findings to blocked, with `expected` ["cadre"]. Their "Un cadre part." went from blocked to no findings, and was published.
2. **A counterpart that contains another can never become the custom.** One law has board/conseil once, not defined. A later one defines board/conseil d'administration, and has it five times. Those five count for board/conseil too, which leads by 6 to 5 and can't fall behind. So "The board signs." / "Le conseil d'administration signe." is blocked, even if the bill defines that pairing too, and each such provision has to be settled by hand. "Le conseil signe." has no findings, unless the bill does define it.
3. **A clerk can't be shut out.** No document says so. Restarting with a new `CLERK_PASSWORD` changes nothing: the old password works, and the new one gets 401. Restarting with a new `CLERK_NAME` adds a second clerk, but `DELETE /members/clerk` gets 403 `outranked`, from either of them. The first clerk still signed in, read a draft, discarded it and imported a law. That matters once a clerk leaves, or someone else takes over their account.
4. **One reviser's form clears other teams' blocking findings.** With the law, a reviser gives "cadre" as a form of "dirigeant", so "An officer votes." / "Un cadre vote." is published with nothing settled. The public count of officer/dirigeant rose to 2. Another team's blocked "An officer leaves." / "Un cadre part." lost its finding and was published, and their "The framework applies." / "Le cadre s'applique." became blocked. The clerk can withdraw the form, but isn't asked first.
5. **A drafter can define a common word for every bill, for good.** With must/doit in the concordance and not defined, a drafter lists it as defined. Their "It must vote." / "Il doit voter." has no finding to draw the reviser's eye, and is published. Another team's "It must report." / "Il est tenu de faire rapport." went from advisory to blocking, and stayed so when their reviser listed the pairing as not defined.
6. **A title isn't checked.** With the law, a bill called "Officer Liability Act" / "Loi sur la responsabilité du cadre" had no findings, and was published.
