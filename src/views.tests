import ./bags
import ./measurements
import ./samples { batch_of, equal_100pf }

fn json_for(part: Part) -> Text {
  value = bags.picofarads(part.value.units)
  "\{\"part\":{part.number},\"value_pf\":{value},\"line\":{part.line}}"
}

test "the JSON has each stage's number and its parts in their positions, and the rest" (seed: u64) {
  bag = bags.draw(seed)
  batch = batch_of(bag.design, measurements.read_file(bag.file()))
  (bins, sent) = (batch.bins, json.parse(json.encode(whole("id", batch))))

  var stages = List<(Int, Text, Text)>()
  for stage in sent.at("stages").items() {
    stages.push((stage.at("stage").int(), stage.at("c1").json(), stage.at("c2").json()))
  }

  expect stages == List.filled_by(bins.stages.size, at => {
    (at + 1, json_for(bins.stages[at].c1), json_for(bins.stages[at].c2))
  })

  for at, stage in bins.stages {
    expect sent.at("stages").item(at).at("ratio").json() == bags.ratio(stage)
  }

  expect sent.at("leftovers").json() == "[{bins.leftovers.map(json_for).join(",")}]"

  var set_aside = List<(Int, Text, Text)>()
  for aside in sent.at("set_aside").items() {
    set_aside.push((aside.at("line").int(), aside.at("text").text(), aside.at("reason").text()))
  }

  expect set_aside
    == bins.set_aside.map(it => (it.reading.line, it.reading.text, Text(it.reason.name)))
}

test "a carried part is marked in every bin, and the others lack that key" {
  readings = measurements.read_file("1,100\n2,100\n3,104\n4,96\n5,200\n6,200")
    .map(reading => measurements.Reading { ..reading, carried: reading.line % 2 == 1 })
  sent = json.encode(whole("id", batch_of(equal_100pf, readings)))
  expect sent.count("carried") == 3 and sent.contains(`tolerance.","carried":true},{"part":6,`)
  expect sent.contains(`"line":1,"carried":true}`) and sent.contains(`"line":3,"carried":true}`)
}
