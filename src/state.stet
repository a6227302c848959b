// The stored data, and the rules that every change to it follows.
part access, drafting, guarded_lists, revising, publishing, refolding, harms, privacy

import error
import server/http { SignedIn }
import server/saved_state { Tx }
import server/store
import ./bilingual { Bilingual, Language, LanguageName }
import ./bills {
  Bill, Clause, Draft, Listing, Number, Prose, Provision, Reason, Settlement, Team, Title,
  check_form_count, check_size, check_term_count, is_whole, reading_order,
}
import ./findings { Source, conflicts_in, is_cleared, status_of }
import ./guarded {
  find_guarded_half, find_guarded_inside_pairing, has_guarded_half, has_guarded_inside_pairing,
  is_guarded_term,
}
import ./paging { Paging }
import ./record { Record }
import ./review {
  Conflict, Review, follows_usage, gives_counterpart, is_defined_term, known_pairings, paired,
}
import ./statutes { Law, StatuteBook }
import ./terms {
  Form, Given, Listed, Pairing, Passage, Term, form_at, has_word, is_defined_in, is_listed_in,
  spelling,
}
import ./vocabulary { has_outer_use }

// The role of the first clerk, who makes accounts and assigns bills. Later ones have higher roles.
pub const clerk_role = 1

// For routes that review a bill, add a law, or change a list of terms or a public form, any of
// which may read every earlier law or the whole concordance.
pub const heavy_work = http.Options { cpu: 20s, time_limit: 60s, memory: 1 << 30 }

// A bill's id, and then a `terms.FormKey`.
type OwnFormKey = (Text, LanguageName, Term, Term)

fn own_key(id: Str, form: Form) -> OwnFormKey { (id, form.language.name, form.term, form.wording) }

pub type State {
  pub readonly book: StatuteBook = StatuteBook(),
  bills: store.Table<Text, Bill> = store.Table(),
  clauses: store.Table<(Text, Number), Clause> = store.Table(),  // by bill
  term_lists: store.Table<(Text, Pairing), Listing> = store.Table(),  // by bill
  form_lists: store.Table<OwnFormKey, Given> = store.Table(),  // by bill
  records: store.Table<Text, Frozen<Record>> = store.Table(),  // by published bill
  fold_version: Int = 0,  // the `terms.fold_version` that the stored text was folded by
}

pub State is store.Tables

pub const database = saved_state.Database<State>.new()

pub State is saved_state.Stored {
  keeps_members = true

  // This needs a `proved require` of its own, or those in its helpers aren't left to the routes.
  fn rules(before: State, after: State, edit tx: Tx) {
    // `main` refolds older data before it serves anyone, so no request can pass for a refolding.
    is_refolding = after.fold_version != before.fold_version
    refolds_once =
      not is_refolding or before.fold_version < after.fold_version == terms.fold_version
    kept_refolds_once = tx.keeps_rule("only older data is refolded", refolds_once)
    proved require kept_refolds_once

    if is_refolding {
      rules_for_refolding(before, after, edit tx)
    } else {
      rules_unless_refolding(before, after, edit tx)
    }

    rules_for_teams(before, after, edit tx)
    rules_for_drafting(before, after, edit tx)
    rules_for_revising(before, after, edit tx)
    rules_for_public_forms(before, after, edit tx)
    rules_for_new_laws(before, after, edit tx)
    rules_only_proved(before, after, tx)
  }
}

// ## Where refolding differs

// Refolding (refolding.stet) may rewrite the lists of terms, the concordance and the folded form of
// a law's text, but not the text that the public reads.
fn rules_for_refolding(before: State, after: State, edit tx: Tx) {
  book = after.book

  laws_stay = book.laws.all_old_rows(before.book.laws, _ => false)
    and book.provisions.all_changes(before.book.provisions, (_, was, now) => {
      was?.provision == now?.provision
    })

  kept_laws_stay = tx.keeps_rule("a published law never changes", laws_stay)
  proved require kept_laws_stay
}

// What any other change may do to those three.
fn rules_unless_refolding(before: State, after: State, edit tx: Tx) {
  State { book, bills, term_lists, .. } = after

  // A defined pairing has a guarded half, so only the reviser withdraws a definition.
  guarded_stay = term_lists.all_changes(before.term_lists, ((id, pairing), _, now) => {
    bill = bills.get(id) else return now is none
    tx.user_id == bill.team.reviser
      or find_guarded_half(before.book, before.listed_by(id), pairing) is none
  })

  kept_guarded_stay =
    tx.keeps_rule("only the reviser changes a guarded term's pairings", guarded_stay)
  proved require kept_guarded_stay

  // Only the reviser's listing keeps a guarded term from being checked, in any text. That can't be
  // tested at each change, so it's only proved.
  if not tx.skips_proof {
    proved require every id: Text {
      if has_relisted(before, after, id) {
        bills.row(id)?.team.reviser == tx.user_id or keeps_checking(before, after, id)
      }
    }
  }

  laws_stay = book.laws.all_old_rows(before.book.laws, _ => false)
    and book.provisions.all_changes(before.book.provisions, ((id, _), was, _) => {
      was is none and not before.book.laws.has(id) and book.laws.has(id)
    })

  kept_laws_stay = tx.keeps_rule("a published law never changes", laws_stay)
  proved require kept_laws_stay

  has_new_law = adds_a_law(before, after)
  has_same_forms = book.forms.all_changes(before.book.forms, (_, _, _) => false)
  concordance_grows = book.entries.all_changes(before.book.entries, (_, was, now) => {
    entry = now else return false
    if has_new_law { return entry.is_defined or was?.is_defined != true }
    not has_same_forms and was?.is_defined == entry.is_defined  // Only its count has changed.
  })

  kept_concordance_grows =
    tx.keeps_rule("the concordance only grows, and only with a new law", concordance_grows)
  proved require kept_concordance_grows
}

// ## Rules for every change, including a refolding

fn rules_for_teams(before: State, after: State, edit tx: Tx) {
  bills = after.bills

  clerk_assigns = bills.all_changes(before.bills, (_, was, now) => {
    was?.team == now?.team or tx.role >= clerk_role
  })

  tx.guard_rule("only the clerk opens, assigns or discards a bill", clerk_assigns)

  three_people = bills.all_new_values(
    before.bills,
    bill => bill.team,
    team => {
      Bilingual { english, french } = team.drafters
      english != french and not team.has_drafter(team.reviser)
    },
  )
  kept_three_people = tx.keeps_rule("a bill's team is three people", three_people)
  proved require kept_three_people
}

fn rules_for_drafting(before: State, after: State, edit tx: Tx) {
  State { bills, clauses, term_lists, form_lists, .. } = after

  own_side = clauses.all_changes(before.clauses, ((id, _), was, now) => {
    bill = bills.get(id) else return now is none  // The bill has been discarded.
    bill.team.may_rewrite(tx.user_id, (was else Clause {}).text, (now else Clause {}).text)
  })

  kept_own_side = tx.keeps_rule("only a language's drafter writes that version", own_side)
  proved require kept_own_side

  own_title = bills.all_changes(before.bills, (_, was, now) => {
    (some(earlier), some(bill)) = (was, now) else return true
    (earlier.title.english == bill.title.english or tx.user_id == bill.team.drafters.english)
      and (earlier.title.french == bill.title.french or tx.user_id == bill.team.drafters.french)
  })

  kept_own_title = tx.keeps_rule("only a language's drafter changes that title", own_title)
  proved require kept_own_title

  // The reviser publishes by revision, so one revision mustn't stand for two texts.
  edits_are_numbered = bills.all_changes(before.bills, (id, was, now) => {
    (was?.title == now?.title and was?.revision == now?.revision) or is_revised(before, after, id)
  })
    and clauses.all_changes(before.clauses, ((id, _), was, now) => {
      was?.text == now?.text or is_revised(before, after, id)
    })
    and term_lists.all_changes(before.term_lists, ((id, _), _, _) => is_revised(before, after, id))
    and form_lists.all_changes(
      before.form_lists,
      ((id, _, _, _), _, _) => is_revised(before, after, id),
    )

  kept_edits_are_numbered = tx.keeps_rule("an edit raises the bill's revision", edits_are_numbered)
  proved require kept_edits_are_numbered

  edits_reopen = clauses.all_changes(before.clauses, (_, was, now) => {
    clause = now else return true
    was?.text == clause.text or clause.settlements.is_empty()
  })

  kept_edits_reopen = tx.keeps_rule("an edit reopens the provision's findings", edits_reopen)
  proved require kept_edits_reopen
}

fn rules_for_revising(before: State, after: State, edit tx: Tx) {
  State { bills, clauses, form_lists, .. } = after

  reviser_settles = clauses.all_changes(before.clauses, ((id, _), _, now) => {
    clause = now else return true
    clause.settlements.is_empty() or bills.get(id)?.team.reviser == tx.user_id
  })

  kept_reviser_settles = tx.keeps_rule("only the reviser settles a finding", reviser_settles)
  proved require kept_reviser_settles

  reviser_gives_forms = form_lists.all_changes(before.form_lists, ((id, _, _, _), _, now) => {
    bill = bills.get(id) else return now is none
    tx.user_id == bill.team.reviser
  })

  kept_reviser_gives_forms =
    tx.keeps_rule("only the reviser changes a bill's forms", reviser_gives_forms)
  proved require kept_reviser_gives_forms
}

fn rules_for_public_forms(before: State, after: State, edit tx: Tx) {
  book = after.book

  has_new_law = adds_a_law(before, after)
  clerk_gives_forms = tx.role >= clerk_role
    or book.forms.all_changes(before.book.forms, (_, _, now) => has_new_law and now is not none)

  kept_clerk_gives_forms =
    tx.keeps_rule("only the clerk or a new law changes the public forms", clerk_gives_forms)
  proved require kept_clerk_gives_forms

  forms_have_terms = book.forms.all_changes(before.book.forms, (key, _, now) => {
    form = form_at(key)
    now is none or book.has_term(form.language, form.term)
  })

  kept_forms_have_terms =
    tx.keeps_rule("a public form's term is in the concordance", forms_have_terms)
  proved require kept_forms_have_terms
}

fn rules_for_new_laws(before: State, after: State, edit tx: Tx) {
  State { book, bills, clauses, records, .. } = after

  cited_once = book.laws.all_changes(before.book.laws, (_, _, now) => {
    book.count_cited_like(now else return true) <= 1
  })

  tx.guard_rule("a citation is imported once", cited_once)

  only_cleared = book.laws.all_changes(before.book.laws, (id, _, law) => {
    match before.bills.get(id) {
      some(bill) => tx.user_id == bill.team.reviser and not before.is_blocked(id)
      none => tx.role >= clerk_role and law?.citation is not none
    }
  })

  kept_only_cleared =
    tx.keeps_rule("only its reviser publishes a bill, once nothing blocks it", only_cleared)
  proved require kept_only_cleared

  // Findings are read from the record, and their ids and settlements from the clauses.
  is_recorded = book.laws.all_changes(before.book.laws, (id, _, _) => {
    records.has(id) or not before.bills.has(id)
  })

  findings_stay = is_recorded
    and records.all_changes(before.records, (id, _, _) => not before.is_published(id))
    and clauses.all_changes(before.clauses, ((id, _), _, _) => not after.is_published(id))
    and bills.all_changes(before.bills, (id, was, _) => was is none or not after.is_published(id))

  kept_findings_stay = tx.keeps_rule("a published bill keeps its findings", findings_stay)
  proved require kept_findings_stay
}

// These would be too slow to test at each change.
fn rules_only_proved(before: State, after: State, tx: Tx) {
  book = after.book
  if not tx.skips_proof {
    proved require if before.book.has_true_counts() { book.has_true_counts() }
    proved require if before.book.has_true_passages() { book.has_true_passages() }
    proved require if before.book.has_no_stray_text() { book.has_no_stray_text() }

    proved require every id: Text {
      if before.book.has_no_stray_text() and publishes(before, after, id) {
        after.has_whole_bill_as_law(id)
          and after.has_gained_terms_of(id, before.book)
          and book.has_gained_forms(after.own_forms(id), before.book)
      }
    }
  }
}

fn adds_a_law(before: State, after: State) -> Bool {
  after.book.laws.size() > before.book.laws.size()
}

// A bill that has just been opened or discarded has no two revisions to compare.
fn is_revised(before: State, after: State, id: Str) -> Bool {
  (some(was), some(now)) = (before.bills.get(id), after.bills.get(id)) else return true
  was.revision < now.revision
}

// The bill's list of terms has changed, and the bill is still there.
spec fn has_relisted(before: State, after: State, id: Str) -> Bool {
  require id.size <= Size.max_items()

  after.bills.has(id) and any pairing: Pairing {
    after.term_lists.row((id, pairing)) != before.term_lists.row((id, pairing))
  }
}

spec fn publishes(before: State, after: State, id: Str) -> Bool {
  before.bills.has(id) and not before.book.laws.has(id) and after.book.laws.has(id)
}

pub proof fn book_starts_true() {
  claim State {}.book.has_true_counts() and State {}.book.has_true_passages()
  claim State {}.book.has_no_stray_text()
}
