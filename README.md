# Paired Terms

This is an HTTP service for an office that drafts laws in English and French. It checks that a bill pairs its terms as the published laws do, and then releases both versions together.

A clerk imports the earlier laws, and assigns each bill two drafters and a reviser. Each drafter writes their own side of every provision. The service flags each place where a term has two counterparts, or two terms share one. The reviser settles those findings and publishes the bill.

- A *pairing* is an English term and a French one, each of which is the other's *counterpart*. People list the pairings of a law or a bill. The service guesses none, so a term that nobody has paired isn't checked.
- The *concordance* is the public list of the laws' pairings. It counts the published provisions that contain both terms of each, and shows them as its *contexts*.
- A term is *defined* if a published law or the bill lists one of its pairings as `defined`. An unsettled finding over a defined term blocks publication.
- A term is *guarded* in a bill if it's defined, or if the concordance or that bill's list pairs it with a defined term. Only the reviser may change its pairings.
- A *form* is another way to write a term, such as "vessels" for "vessel". People give those too.

## Run it

    stet build
    CLERK_NAME=clerk CLERK_PASSWORD='a long password' tmp/main

It listens on 127.0.0.1:8080 and keeps its data in data/. `HOST`, `PORT` and `DATA` change those. To take a bill through it, run this in bash, from the same folder. Ann and Luc draft the bill, and Eve revises it.

```sh
call() { curl -s -X "$2" "127.0.0.1:8080$3" -H "Authorization: Bearer $1" ${4:+--json} ${4:+"$4"}; echo; }
field() { grep -o "\"$1\":\"[^\"]*" | head -1 | cut -d'"' -f4; }
account() { echo '{"name": "'$1'", "password": "a long password"}'; }
login() { curl -s 127.0.0.1:8080/login --json "$(account $1)" | field token; }

clerk=$(login clerk)
for name in ann luc eve; do call $clerk POST /members "$(account $name)"; done
ann=$(login ann) luc=$(login luc) eve=$(login eve)

# This law defines "vessel" as "bâtiment".
call $clerk POST /laws @examples/shipping-act.json

bill=/bills/$(call $clerk POST /bills '{
  "title": {"english": "Ports Act", "french": "Loi sur les ports"},
  "team": {"english": "ann", "french": "luc", "reviser": "eve"}}' | field id)
call $ann PUT $bill/provisions/1/english '{"text": "A vessel may dock."}'
call $luc PUT $bill/provisions/1/french '{"text": "Le navire peut accoster."}'
call $eve PUT $bill/terms '{"english": "vessel", "french": "navire", "defined": false}'

call $eve POST $bill/publish '{"revision": 4}'  # 409 unsettled_conflict
call $eve GET $bill/findings                    # "found":["navire"],"expected":["bâtiment"]
finding=$(call $eve GET $bill/findings | field id)
call $eve PUT $bill/settlements/$finding '{"reason": "The treaty uses this word."}'
call $eve POST $bill/publish '{"revision": 4}'

curl -s '127.0.0.1:8080/concordance?english=vessel'  # bâtiment in 2 provisions, navire in 1
```

## Routes

`:language` is `english` or `french`. A list takes `limit`, and its `next` is the following page's `from`. An error is `{"error": code, "message": …}`.

| Who | Route | Input |
|-|-|-|
| Anyone | `GET /concordance` | optional `?english=` and `?french=` |
| | `GET /concordance/contexts` | `?english=&french=` |
| | `GET /laws`, `GET /laws/:id`, `GET /healthz` | |
| | `POST /login` | `{name, password}` |
| A member | `POST /password` | `{password, new_password}` |
| | `POST /logout` | |
| The clerk | `POST /members`, `DELETE /members/:name` | `{name, password}` to add one |
| | `POST /laws` | as in examples/shipping-act.json, with an optional list of `forms` |
| | `PUT` or `DELETE /forms` | `{language, term, form}`, in the query for `DELETE` |
| | `POST /bills`, `DELETE /bills/:id` | `{title, team}` to open one |
| | `PUT /bills/:id/team` | `{english, french, reviser}` |
| The team and the clerk | `GET /bills`, `GET /bills/:id`, `GET /bills/:id/draft` | |
| | `GET /bills/:id/findings` | optional `?status=` |
| The team, but see "Guarded terms" | `PUT /bills/:id/terms` | `{english, french, defined}` |
| | `DELETE /bills/:id/terms` | `?english=&french=` |
| That side's drafter | `PUT` or `DELETE /bills/:id/provisions/:number/:language` | `{text}` to write one |
| | `PUT /bills/:id/title/:language` | `{text}` |
| The reviser | `PUT` or `DELETE /bills/:id/settlements/:finding` | `{reason}` to settle one |
| | `PUT` or `DELETE /bills/:id/forms` | as for `/forms` |
| | `POST /bills/:id/publish` | `{revision}`, the one that they read |

## What's proved, and what's only tested

Texts, terms and forms are *folded* into lower-case words and marks before they're compared. That folding is only tested, as are where a term's first word begins and its last one ends, and the order of provision numbers. The proofs take the store's own code on trust.

A *conflict* is what a finding reports. The proofs go by the pairings and forms that people have given, and don't show that those are sensible. So a bad listing can keep a conflict from being found, as "Guarded terms" describes. "Older data" gives the one change that's exempt from some of these rules.

These are proved for every route, and also checked at each change:

- A bill is published only by its reviser, and only when every conflict over a defined term is settled.
- Editing either side of a provision removes all its settlements.
- Any change to a bill's titles, provisions, list of terms or forms raises its revision.
- Only a language's drafter changes that title or that side of a provision, and only the reviser settles a finding, changes the bill's forms or withdraws a definition. At any one time they're three different accounts, but the clerk can change who has which part.
- Only the reviser lists, changes or unlists a pairing in which either term is guarded.
- A published law's title and provisions never change.
- The concordance gains a pairing or a definition only when a law is added, and never loses one. A count changes only with a new law or a change to the public forms.
- Only the clerk or a new law makes a form public, and only for a term in the concordance. Only the clerk withdraws one.
- A bill is published with a record of its conflicts, and neither that record nor its settlements change afterward.

That only the clerk opens, assigns or discards a bill, and that a citation is imported once, are checked at each change, but not proved.

These are proved for every route, starting from an empty store. Nothing checks them as it runs:

- Each stored count is the number of published provisions that contain both terms, in any of their public forms, so a draft adds nothing. The text that's counted is the text that the public reads.
- A published bill's law has both its titles, and each of its provisions once, in order, with words in both languages. It has no others.
- Publishing a bill adds to the concordance just the pairings and definitions that it both lists and contains, by its own forms and that day's public ones. It makes public just those of its forms whose terms are then in the concordance.
- After a drafter changes a bill's list of terms, each term that was guarded still is, and is checked wherever it would have been, in any text that could be written. That goes by the forms of the day.

These are proved of the code that reviews, publishes, imports and changes forms:

- A review finds a conflict just where "What's flagged" and "Terms inside longer ones" say, with the right `found` and `expected`, and marks it as over a defined term just when one of its terms is defined. It uses the concordance's pairings and the bill's, each with its true count, by the public forms and that bill's alone.
- So in a bill that can be published, wherever a defined term is used outside any longer one without a settlement, the other side has just one of its known counterparts, apart from any that are only inside the others.
  - It's the same counterpart throughout the bill, and the bill defines no other.
  - If laws define counterparts for the term, it's the most published of those. Otherwise any other has been published less often, or never.
  - It may be anywhere on that side, even inside a longer term, and once is enough however often the term is used.
- A conflict over a term that a law defines expects a counterpart that a law defines, and no other unless the bill defines it.
- A term is found to be guarded, or to have a guarded term inside it, just when "Guarded terms" says so.
- After a drafter changes a bill's list of terms, each of its conflicts over a defined term is still there, settled or not, with the same terms found and expected. That they keep their ids and statuses is only tested.
- Neither language is the original. Swap the two in a provision, the forms and the pairings, with the same counts and definitions, and the same terms are flagged.
- Publication succeeds only at the revision that the reviser names. It isn't refused at that revision if the bill is a draft, whole and not blocked, though it could still reach a limit on time, memory or how much can be saved at once.
- Publication records just the conflicts that the bill had, in order, and they read back the same.
- An imported law has the provisions that were sent, and the concordance gains just the pairings and definitions that were listed. Just the forms that were sent become public.
- Giving or withdrawing a form adds or removes just that form. A bill's form changes no law, count, settlement or other bill. A public form changes no bill's text, revision or settlements, and the clerk is refused a valid one only if it's new and its term isn't in the concordance.
- Someone who is neither on a bill's team nor the clerk gets the same "not found" when they try to read or change that bill, whatever it holds. That covers the reads and changes that src/privacy.stet names, and trusts each route to pass on who's calling.

The following are only tested:

- How a request is read and a reply is written, including counts, pages, findings' ids and statuses, and the listing of a published bill's findings.
- That the contexts are the provisions that were counted, and that the concordance and a draft show their forms.
- Which of a bill's or an import's forms are refused, that none matches its own term, and that a settlement holds when a form changes.
- That a draft shows through in no other way, such as in the list of bills, the public routes or another team's findings. Timing isn't compared.
- That settling, reopening, listing and writing do what was asked. A plain model checks those, and forms, on two drafts at once.
- That a drafter is refused just the listings that "Guarded terms" says.
- That only the reviser reopens a finding, and that a new title has something visible in it.
- Which marks match, and that a refusal names a guarded term without logging it.
- What happens to older data, apart from what "Older data" says is proved.
- Signing in, replacing a clerk, and what happens in races, crashes and disk failures.

## The finer rules

NOTES.md has the rules that aren't given here.

### What's flagged

A bill's provisions are checked against the concordance's pairings and those that it lists itself, which are the *known* ones. Its titles aren't checked. Each pairing weighs as many published provisions as contain both its terms, whether or not any law listed it.

A term's *customary* counterpart is the one that's been published with it most often, or all that tie. But if the concordance has defined pairings for the term, only those can be customary, even at a count of 0. Its *expected* counterparts are the customary one and any that the bill defines. If there's neither, they're all expected.

Wherever a known term is used outside any longer one, the provision's other side should have just one of its counterparts, which should be the only one expected. The check is made from both languages, once in each provision however often the term is used. It gives two kinds of finding:

- `rival_counterparts` means that the term has two. An English term with two French counterparts is also two French terms that share one.
- `missing_counterpart` means that the other side has none of them, so it may use one that nobody listed.

Until it's `settled`, a finding is `blocking` if any term in it is defined. Otherwise it's `advisory`, and doesn't stop publication. The drafters can also reword the provision so that it goes away.

A draft is checked against the laws of the day. A published bill keeps for good the findings that it had just before it was published, with their ids, statuses and settlements.

### Terms inside longer ones

A *use* of a term is a place where the text has the term or one of its forms. It's *inside* another use that has all its words and is longer. A term has no finding in a provision if each of its uses there is inside a use of another known term. So with peace officer/agent de la paix known, "A peace officer" isn't checked as "officer".

- One use outside any longer term is enough for the term to be checked. Uses that only overlap, or that have just the same words, are each checked.
- The longer term is checked like any other, and needn't be defined.
- A counterpart isn't found in a provision if each of its uses there is inside a use of another counterpart of the same term. So with board/conseil and board/conseil d'administration known, "Le conseil d'administration" has just the second. Inside any other longer term, it's still found.
- A term inside a longer one still counts for weights, counts, contexts, and whether a law contains a pairing that it lists. So the shorter of two such counterparts usually stays customary, unless laws define only the longer. If neither is defined, a provision that has just "conseil d'administration" is flagged, with "conseil" expected.

### Guarded terms

Only the reviser may list, change or unlist a pairing in which either term is already guarded, whatever the provisions say. That's why Eve lists vessel/navire in the example.

The same goes for a pairing in which either term has a guarded term inside it, as "returning officer" has "officer". That's in the same language, and by any form of either term, public or the bill's own. It doesn't make the longer term guarded.

A drafter gets 403 `not_your_part`, with a message that names the guarded term, unless the request would change nothing.

A pairing that's already listed stays listed, even if a later definition, pairing or form means that a drafter could no longer list it. It's weighed like any other, and can keep a finding from appearing, in other drafts too once the bill is published. So the reviser should read the list in `GET /bills/:id/draft`.

### Forms

A text contains a term if it has the term or any of its forms, and a provision still counts once. That goes for findings, weights, counts, contexts, and whether a law contains a pairing that it lists. Findings and searches name the term, never a form.

    call $clerk PUT /forms '{"language": "english", "term": "vessel", "form": "vessels"}'

- The clerk gives and withdraws the public forms, of terms in the concordance, which shows them with each pairing. Counts, contexts and drafts' findings follow at once, and no revision changes.
- A bill's reviser gives and withdraws its own forms, of terms in the concordance or the bill's list, and a change raises its revision. The draft is checked with both kinds, in its text and in the published provisions that weigh its pairings. Only `GET /bills/:id/draft` shows them.
- When a bill is published, or a law is imported with forms, those whose terms are then in the concordance become public, and apply to the earlier laws too. The rest stay private.

A form of any other term gets 400 `unknown_term`, and one that matches its own term gets 400. Changing a form isn't editing a provision, so a settlement holds wherever its finding reads as before.

A form may belong to several terms, or be a term itself, and each term is then checked on its own. A form's own forms don't carry over. So if "cours" is a term and also a form of "cour", then "Les cours" is checked as both, and a form of "cours" isn't one of "cour".

### Apostrophes and hyphens

The marks in each row match one another, in provisions, listed terms, forms, searches and citations. No other mark does, so an em dash isn't a hyphen. Provisions are shown just as they were typed.

| Mark | Shapes |
|-|-|
| Apostrophe | U+0027 ('), U+0060 (grave accent), U+00B4 (´), U+02BC (ʼ), U+2018 (‘), U+2019 (’), U+201B (‛), U+2032 (′), U+FF07 (＇), and U+1FEF and U+1FFD, which are Unicode's other codes for U+0060 and U+00B4 |
| Hyphen | U+002D (-), U+2010 (‐), U+2011 (no-break hyphen), U+2012 (figure dash), U+2013 (en dash), U+2212 (−), U+FF0D (－) |

## Replacing a clerk

1. Restart the service with a `CLERK_NAME` that no account has ever had, and a `CLERK_PASSWORD` for it. That adds a clerk, and the earlier ones stay.
2. Sign in as the new clerk, and send `DELETE /members/NAME` for the one who left. As for any member, their sessions end and they can't sign in again.

A clerk may delete any earlier clerk, and gets 403 `outranked` for deleting themselves or a later one. Restarting with a name that's been used changes no password, revives no account and gives nobody more rights.

## Older data

The service opens the data of every earlier version. Drafts are then checked by today's rules, and a settlement holds if its finding reads as before. Published bills keep their findings. Four things depend on how old the data is:

- **A bill that was published before findings were kept** lists just the settlements that are stored for it, as `settled`. That leaves out advice that was left open, and may include a settlement whose finding had gone or changed before publication.
- **A pairing that was listed before it became the reviser's** stays listed, as "Guarded terms" describes.
- **Clerks who were added before clerks had ranks** can't delete one another, so add a new one to do that.
- **Data from before all the marks in "Apostrophes and hyphens" matched** is matched and counted again, once, before the first reply. The version that saved it can't open it afterward. With a look-alike mark in each of 150,000 provisions, that took 11 s, four times the usual memory and twice the disk.
  - Pairings that become the same are one, defined if either was, in the concordance and in each draft's list. A draft whose list changes gets a higher revision, and a finding is open again if a term in it is respelled or it's now over a defined term.
  - If a look-alike kept a law from containing a pairing that it listed, the pairing becomes public, with its definition.
  - A published bill's list keeps its spelling. Laws whose citations have become the same all stay.
  - This change is exempt from the rules on who changes a list of terms, and on when the concordance changes. It's proved to leave every count true, whatever was stored, and to keep each of the concordance's pairings and definitions under its new spelling.

## Limits and speed

A bill or a law has at most 5,000 provisions, 4 MB of text, 2,000 pairings and 4,000 different forms, and gets 409 `too_large` past those. One side of a provision has at most 20,000 bytes.

Other writers wait while a law is added, and while a public form is changed, which reads every published provision. If a draft lists a pairing that isn't in the concordance, or has a form that isn't public, then listing, settling or reopening its findings reads them all too, and other writers wait for the last two. A drafter's change to a list reads the whole concordance.

| On top of 50,000 provisions | Took |
|-|-|
| The largest bill's findings | 0.2 to 0.7 s, or 0.9 s with 4,000 forms |
| Publishing it | About 1 s, even on top of 100,000, or 3 s with 4,000 forms |
| Changing a public form | 0.05 s, or 0.6 s for a term with dozens of counterparts in every provision |
| A drafter's change to a list, with 40,000 pairings and 40,000 forms public | 0.02 s, or 4 to 6 s for a contrived term with 4,000 forms |

Contrived bills are slower. Those with 2,000 pairings or findings in every provision took 6 to 14 s to publish. The findings of those whose forms affect over a thousand pairings in every published provision took 3 to 9 s, and of those full of terms or counterparts inside one another, 5 to 14 s. A request is stopped after 20 s of computing, and publishing reviews a bill twice, so the slowest may be too slow to publish.
