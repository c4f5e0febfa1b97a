import ./parser
import ./routing
import ./sheet { Reply, Sheet, Slot }

fn questions(source: Str, sheet: Sheet) -> List<Text> {
  questionnaire = parser.parse("survey \"Test\" {source}")
  route = routing.follow(questionnaire, sheet)
  route.steps.map(step => question_text(questionnaire, route, step))
}

test "three cars open three sets of questions, each naming its own car" {
  var sheet = Sheet.new()
  for name in ["Fiat", "Saab", "Mini"] { sheet.add_item(Slot { question: "cars" }, name) }
  sheet.set_reply(Slot { question: "cars" }, :answered(:listed))
  sheet.set_reply(Slot { question: "year", about: [:item(1)] }, :answered(:number(1999)))
  source = `
    list cars "Cars?"
    for car in cars { number year "{car}?" text why "A {year|newish} {car}?" }
    text best "{cars}?"
    `
  expect questions(source, sheet).join(" ")
    == "Cars? Fiat? A newish Fiat? Saab? A 1999 Saab? Mini? A newish Mini? Fiat, Saab and Mini?"
}

test "a choice is quoted by its label, and a shelved answer isn't quoted" {
  source = `yesno a "A?" if a = yes { text b "B?" } text c "\{{a}} {b} {b|it}"`
  var sheet = Sheet.new()
  sheet.set_reply(Slot { question: "a" }, :answered(:choice("yes")))
  sheet.set_reply(Slot { question: "b" }, :answered(:text(`{a}`)))
  expect questions(source, sheet)[2] == `{Yes} {a} {a}`
  sheet.set_reply(Slot { question: "a" }, each(Reply.refused, Reply.unanswered))
  expect questions(source, sheet)[2] == `{[a]} [b] it`
}

expect spoken_list([]) == "none"
  and spoken_list(["A"]) == "A"
  and spoken_list(["A", "B"]) == "A and B"
