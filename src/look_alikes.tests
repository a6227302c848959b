// An apostrophe or a hyphen matches whatever its shape, in provisions, lists, searches and
// citations.
import server/scenarios { anonymous }
import ./office { Office, definition, list, refusal, with_server }

with scenarios

test "a look-alike apostrophe doesn't hide a term from a review, a count or a search" {
  typed = "cours d{each("\u{b4}", "\u{60}", "\u{2032}", "\u{201b}", "\u{ff07}")}eau"
  with_server(() => {
    staff = Office()
    staff.enact([("A watercourse.", "Un cours d'eau.")], [definition("watercourse", "cours d'eau")])

    bill = staff.open_bill()
    staff.write(bill, "1", "A watercourse.", "Un {typed}.")
    staff.write(bill, "2", "A stream.", "Un {typed}.")
    expect staff.described(bill)
      == ["2 blocking missing_counterpart french cours d'eau:  / watercourse"]

    staff.settle_all(bill)
    law = staff.publish(bill).text_at("id")
    found = anonymous().get("/concordance?french={typed.percent_encode()}")
    expect found.int_at("pairings.size") == 1 and found.int_at("pairings.0.count") == 2
    expect found.text_at("pairings.0.english") == "watercourse"
    expect found.text_at("pairings.0.french") == "cours d'eau"
    expect anonymous().get("/laws/{law}").text_at("provisions.0.french") == "Un {typed}."
  })
}

test "nor does a look-alike hyphen hide a term or a citation, but an em dash isn't one" {
  with_server(() => {
    staff = Office()
    texts: List<(Text, Text)> = [("A by-law.", "Un règlement.")]
    expect staff.import_law("c. S-9", texts, [definition("by-law", "règlement")]).status() == 201

    bill = staff.open_bill()
    for at, mark in ["\u{2212}", "\u{ff0d}", "\u{2014}"] {
      staff.write(bill, "{at + 1}", "A by{mark}law.", "Un règlement.")
    }

    expect staff.described(bill) == ["3 blocking missing_counterpart french règlement:  / by-law"]
    expect refusal(staff.import_law("c. S\u{2212}9", texts, [])) == "409 already_imported"

    expect refusal(list(staff.english, bill, "by\u{2212}law", "un")) == "403 not_your_part"
  })
}
