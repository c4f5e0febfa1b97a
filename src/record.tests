import ./helpers { blank_interview, choice, give, give_list, number, text, two_cars }
import ./interview { Interview }
import ./parser

fn exported(interview: Interview) -> Text { line(7, "Travel", Moment.epoch(), interview.route) }

test "a record tells answered, refused, skipped and unanswered apart, whatever was typed" {
  var interview = blank_interview()
  give(edit interview, "name", text("refused"))
  give(edit interview, "age", :refused)
  give(edit interview, "has_car", choice("no"))
  give(edit interview, "commute", choice("home"))
  expect exported(interview)
    == [
      `{"interview":7,"survey":"Travel","finished":"1970-01-01T00:00:00.000Z","answers":[`,
      `{"question":"name","about":[],"status":"answered","value":"refused"},`,
      `{"question":"age","about":[],"status":"refused"},`,
      `{"question":"adult","about":[],"status":"unanswered"},`,
      `{"question":"has_car","about":[],"status":"answered","value":"no"},`,
      `{"question":"cars","about":[],"status":"skipped"},`,
      `{"question":"favorite","about":[],"status":"skipped"},`,
      `{"question":"wants_car","about":[],"status":"unanswered"},`,
      `{"question":"commute","about":[],"status":"answered","value":"home"},`,
      `{"question":"minutes","about":[],"status":"skipped"},`,
      `{"question":"problems","about":[],"status":"skipped"},`,
      `{"question":"would_switch","about":[],"status":"skipped"}]}`,
      "\n",
    ].join("")
}

test "a repeated answer names its items" {
  record = exported(two_cars())
  expect record.contains(`"question":"cars","about":[],"status":"answered","value":["Fiat","Saab"]`)
  expect record.contains(
    `"about":[{"item":"Fiat","number":1},{"item":"Bo","number":1}],"status":"answered","value":5`
  )
}

test "a record with shelved answers is the same as if they had never been given" {
  var corrected = two_cars(), direct = blank_interview()
  give(edit corrected, "has_car", choice("no"))
  give(edit direct, "name", text("Ann"))
  give(edit direct, "age", number(40))
  give(edit direct, "has_car", choice("no"))
  give(edit direct, "commute", choice("home"))
  expect exported(corrected) == exported(direct)
}

test "the items of a list that isn't complete aren't exported" {
  var interview = two_cars()
  give(edit interview, "cars", each(:refused, :unanswered))
  expect not exported(interview).contains("Fiat")
}

test "whatever is typed is read back from the record, which is still one line" (
  words: Text,
  amount: Int,
) {
  source = `survey "Any" text said "?" list things "?" for thing in things { number size "?" }`
  var interview = Interview.new(parser.parse(source))
  give(edit interview, "said", text(words))
  give_list(edit interview, "things", ["first", words])
  _ = interview.reply(3, number(amount))

  record = exported(interview)
  expect record.find('\n') == record.size - 1
  written = json.parse(record)
  answers = written.at("answers")
  expect answers.item(0).at("value").text() == words
  expect answers.item(1).at("value").item(1).text() == words
  expect answers.item(3).at("about").item(0).at("item").text() == words
  expect answers.item(3).at("value").int() == amount
}
