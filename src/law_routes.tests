import server/scenarios { anonymous }
import ./office { Office, plain_pairing, refusal, shipping_act, signed_in, with_server }

with scenarios

fn pairings(query: Str) -> Text {
  found = json.decode<Concordance>(anonymous().get("/concordance?{query}").body).pairings
  found.map(it => "{it.english}/{it.french} {it.count}").join(", ")
}

test "anyone can read an imported law, and search its pairings from either language" {
  with_server(() => {
    id = signed_in("clerk").post("/laws", shipping_act).text_at("id")
    expect anonymous().get("/laws").text_at("laws.0.citation") == "1990, c. 1"
    expect anonymous().get("/laws/{id}").text_at("provisions.2.french")
      == "Le cours d’eau est public."
    expect anonymous().get("/laws/none").status() == 404

    expect pairings("") == "vessel/bâtiment 2, waterway/cours d'eau 2"
    expect pairings("english=Vessel") == "vessel/bâtiment 2"
    expect pairings("french=cours+d%27eau") == "waterway/cours d'eau 2"
    expect pairings("english=waterway&french=cours+d%27eau") == "waterway/cours d'eau 2"
    expect pairings("english=vessel&french=cours+d%27eau") == ""
  })
}

// Follows `next` to the end, one pairing at a time. Each item is a page.
fn pages(query: Str) -> List<Text> {
  var seen = List<Text>(), from = ""
  loop {
    reply = anonymous().get("/concordance?limit=1&from={from.percent_encode()}&{query}")
    page = json.decode<Concordance>(reply.body)
    seen.push(page.pairings.map(it => "{it.english}/{it.french}").join(", "))
    from = page.next else return seen
  }
}

test "the concordance comes in pages, however it's searched" {
  with_server(() => {
    texts: List<(Text, Text)> = [("boat", "navire"), ("ship", "navire"), ("ship", "vaisseau")]
    Office().enact(texts, texts.map(((english, french)) => plain_pairing(english, french)))
    expect pages("") == ["boat/navire", "ship/navire", "ship/vaisseau"]
    expect pages("english=ship") == ["ship/navire", "ship/vaisseau"]
    expect pages("french=navire") == ["boat/navire", "ship/navire"]
    expect pages("english=ship&french=navire") == ["ship/navire"]
    expect pages("english=boat&french=vaisseau") == [""]
  })
}

test "the concordance shows a plural possessive and a number as they're written" {
  with_server(() => {
    law = shipping_act.replace("waterway", "workers' camp").replace("bâtiment", "cargo de 2,5 t")
    expect signed_in("clerk").post("/laws", law).status() == 201
    expect pairings("") == "vessel/cargo de 2,5 t 2, workers' camp/cours d'eau 2"
  })
}

test "a pairing links to the provisions that were counted, a page at a time" {
  with_server(() => {
    _ = signed_in("clerk").post("/laws", shipping_act)
    link = anonymous().get("/concordance").text_at("pairings.1.contexts")
    first = anonymous().get("{link}&limit=1")
    expect first.text_at("contexts.0.provision.number") == "2"
    expect first.text_at("contexts.0.law.title.english") == "Shipping Act"

    rest = json.decode<Contexts>(anonymous().get("{link}&from={first.text_at("next")}").body)
    expect rest.contexts.map(it => it.provision.number) == ["3"] and rest.next is none
  })
}

test "importing a law again doesn't count it twice" {
  with_server(() => {
    clerk = signed_in("clerk")
    expect clerk.post("/laws", shipping_act).status() == 201
    expect refusal(clerk.post("/laws", shipping_act.replace("c. 1", "C. 1")))
      == "409 already_imported"
    expect pairings("english=vessel") == "vessel/bâtiment 2"
  })
}

test "nor does importing it with a no-break space in its citation" {
  with_server(() => {
    clerk = signed_in("clerk")
    expect clerk.post("/laws", shipping_act).status() == 201
    again = clerk.post("/laws", shipping_act.replace("c. 1", "c.\u{a0}1"))
    expect pairings("english=vessel") == "vessel/bâtiment 2"
    expect refusal(again) == "409 already_imported"
  })
}

test "only the clerk imports a law, and only a whole one" {
  with_server(() => {
    clerk = signed_in("clerk")
    expect office.hire(clerk, "ann").post("/laws", shipping_act).status() == 403
    expect refusal(clerk.post("/laws", shipping_act.replace("The waterway is public.", " ")))
      == "400 incomplete"
    expect refusal(clerk.post("/laws", shipping_act.replace(`"3"`, `"2"`))) == "400 repeated_number"
    expect refusal(clerk.post("/laws", shipping_act.replace("d'eau", "deau")))
      == "400 unused_pairing"
    expect anonymous().get("/laws").int_at("laws.size") == 0
  })
}

// Its provisions aren't in the order of their numbers.
fn ship_act(terms: List<TypedPairing>, forms: List<TypedForm>) -> Text {
  json.encode(EarlierLaw {
    citation: "c. 1",
    title: Bilingual { english: "Act", french: "Loi" },
    provisions: [
      Provision { number: "10", english: "A ship.", french: "Un navire." },
      Provision { number: "2", english: "A ship.", french: "Un navire." },
    ],
    terms,
    forms,
  })
}

test "an import is refused for its citation, then its forms, then its pairings, and keeps its order" {
  with_server(() => {
    clerk = signed_in("clerk")
    boat = plain_pairing("boat", "bateau")
    with_both = ship_act([boat], [TypedForm { language: :english, term: "dock", form: "docks" }])
    expect refusal(clerk.post("/laws", with_both)) == "400 unknown_term"
    expect refusal(clerk.post("/laws", ship_act([boat], []))) == "400 unused_pairing"
    expect anonymous().get("/laws").int_at("laws.size") == 0

    id = clerk.post("/laws", ship_act([], [])).text_at("id")
    law = json.decode<LawView>(anonymous().get("/laws/{id}").body)
    expect law.provisions.map(it => it.number) == ["10", "2"]
    expect refusal(clerk.post("/laws", with_both)) == "409 already_imported"
  })
}
