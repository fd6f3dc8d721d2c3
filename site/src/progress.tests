test "each city is saved under the name that it always has been" {
  city = each(City.all)
  text = "\{\"solved\":[\"{city.name}\"]\}"
  var progress = Progress()
  progress.add_win(city)
  expect json.encode(progress) == text
  expect City.all.filter(it => json.try_decode<Progress>(text)?.has(it) == true) == [city]
}

test "any name is written back as it was read" (name: Text) {
  for text in [name, "lima", "unknown", ""].map(it => "\{\"solved\":[{json.quote(it)}]\}") {
    expect json.try_decode<Progress>(text) is some(progress) and json.encode(progress) == text
  }
}
