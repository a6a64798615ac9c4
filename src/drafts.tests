import json

const sample = `{"series":"FT.2027-A","date":"2027-01-31","order":"Ação/7","lines":[{"cents":950}]}`

test "a draft keeps its bytes, and its other fields are left alone" {
  draft = parse(sample)
  expect draft.series == "FT.2027-A" and draft.order == "Ação/7"
  expect Date.of(2027, 1, 31) == draft.date
  expect draft.contents == sample.bytes
}

test "a draft that was cut short is refused" {
  expect parse(sample.bytes[..each(0..sample.size)]) fails json.Error { .. }
}

test "a series can't lead out of the folder, or be a hidden name" {
  series = each("", ".", "..", "../FT", "FT/A", ".pending", "FT A", "FÇ")
  expect parse(sample.replace("FT.2027-A", series)) fails json.Error { path: "series", .. }
}

test "a date has to be on the calendar" {
  date = each("2027-02-29", "2027-13-01", "31/01/2027", "2027-1-31", "")
  expect parse(sample.replace("2027-01-31", date)) fails json.Error { path: "date", .. }
}

test "a reference can't be blank or have invisible edges" {
  order = each("", " ", " 7", "7 ", `7\n`, `7\u00a0`, `a\u001bb`)
  expect parse(sample.replace("Ação/7", order)) fails json.Error { path: "order", .. }
}

test "a heading that's missing, or that can be read in two ways, is refused" {
  text = each(
    `{"series":"FT","date":"2027-01-31"}`,
    `{"series":"FT","date":"2027-01-31","order":7}`,
    `{"series":"FT","date":"2027-01-31","order":"7","order":"8"}`,
    `{"series":"FT","date":"2027-01-31","order":"7"}{"order":"8"}`,
  )

  expect parse(text) fails json.Error { .. }
}

fn kind_with(fields: Str) -> Kind { parse(sample.replace(`"lines"`, "{fields},\"lines\"")).kind }

test "a draft may name an invoice that it cancels or replaces, and null counts as absent" {
  expect parse(sample).kind == :plain
  expect kind_with(each(`"cancels":null,"replaces":null`, `"note":{"cancels":7}`)) == :plain
  expect kind_with(`"cancels":"FT/000017.json","replaces":null`)
    == :correction(Correction { action: :cancels, series: "FT", number: 17 })
  expect kind_with(`"replaces":"FT.2\/1000000.json"`)
    == :correction(Correction { action: :replaces, series: "FT.2", number: 1_000_000 })
}

test "an invoice's name has one spelling" {
  name = each(
    "",
    "FT",
    "000001.json",
    "FT/1.json",
    "FT/000001",
    "FT/0000001.json",
    "FT/000000.json",
    "/000001.json",
    "./FT/000001.json",
    "FT//000001.json",
    "../000001.json",
    "FT/000001.json ",
    "books/FT/000001.json",
    "FT/000001.JSON",
    "FT/99999999999999999999.json",
  )

  expect kind_with("\"{each(Action.all).name}\":\"{name}\"") == :malformed
}

test "a draft can be read whatever those fields hold, since an old invoice may hold anything" {
  fields = each(
    `"cancels":"FT/000001.json","replaces":"FT/000001.json"`,
    `"cancels":"FT/000001.json","cancels":"FT/000002.json"`,
    `"cancels":null,"cancels":"FT/000002.json"`,
    `"cancels":1e999`,
    `"replaces":false`,
    `"replaces":{"a":1,"a":2}`,
    `"replaces":["FT/000001.json"]`,
  )

  expect kind_with(fields) == :malformed
}
