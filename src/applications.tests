const ann = `{"id": "A1", "applicant": "ann", "permit": "parking", "consents": ["residence"]}`

fn read(input: Str) -> List<Application> {
  parse(input, Set.of(["parking"]), Set.of(["residence"]), Set.of(["Lease"]))
}

fn problem_in(input: Str) -> Text {
  _ = read(input) catch bad { return "{bad.number}: {bad.problem}" }
  "none"
}

test "blank lines and CR LF are allowed" {
  expected = Application {
    id: "A1",
    applicant: "ann",
    permit: "parking",
    consents: Set.of(["residence"]),
  }

  expect read("\n{ann}\r\n\r\n") == [expected]
  expect read("").is_empty()
}

test "a mistake is reported with its line" {
  expect problem_in("{ann}\n\n{ann}") == `3: the id "A1" is used twice`
  expect problem_in(ann.replace("parking", "fishing")) == `1: there's no permit "fishing"`
  expect problem_in(ann.replace("residence", "tax")) == `1: there's no registry "tax"`
  expect problem_in(ann.replace("ann", " ")) == `1: "applicant": can't be blank`
}

test "consent is never assumed" {
  expect problem_in(ann.replace(`, "consents": ["residence"]`, "")) == `1: "consents": is needed`
  expect problem_in(ann.replace("}", `, "consents": []}`)).starts_with(`1: "consents": `)
}

fn ann_bringing(titles: Str) -> Text { ann.replace("}", ", \"brought\": {titles}\}") }

test "each brought title has to be known, and given once" {
  expect read(ann_bringing(`["Lease"]`))[0].brought == Set.of(["Lease"])
  expect problem_in(ann_bringing(`["Lease", "lease"]`)) == `1: there's no document "lease"`
  expect problem_in(ann_bringing(`["Lease", "Lease"]`)) == `1: "brought[1]": appears twice`
}

fn ann_lacking(titles: Str) -> Text { ann.replace("}", ", \"lacks\": {titles}\}") }

test "each lacked title has to be known, and given once, though it may be brought too" {
  expect read(ann_lacking(`["Lease"]`))[0].lacks == Set.of(["Lease"])
  expect read(ann_lacking("[]")) == read(ann)
  expect problem_in(ann_lacking(`["Lease", "lease"]`)) == `1: there's no document "lease"`
  expect problem_in(ann_lacking(`["Lease", "Lease"]`)) == `1: "lacks[1]": appears twice`
  expect problem_in(ann_lacking(`["Lease"], "brought": ["Lease"]`)) == "none"
}
