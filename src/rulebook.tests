fn read_files(sources: [Str]) -> Rulebook {
  var rulebook = Rulebook()
  for source in sources { rulebook.add_file(source) }
  rulebook
}

test "a file of another shape is refused" {
  source = each(
    "",
    "[]",
    `{"Tag":[]}`,
    `{"Tag":null}`,
    `{"Tag":{"depend":{}}}`,
    `{"Tag":{"depends":null}}`,
    `{"Tag":{"depends":["gap"]}}`,
    `{"Tag":{"depends":{"gap":"Size"}}}`,
    `{"Tag":{"depends":{"gap":null}}}`,
    `{"Tag":{"depends":{"gap":[1]}}}`,
    `{"Tag":{"accept":null}}`,
    `{"Tag":{"accept":{"what":"gap","in":"Size=S","found":1}}}`,
    `{"Tag":{"accept":["gap"]}}`,
  )

  expect read_files([source]) fails json.Error { .. }
}

fn accepting(members: Str) -> Text { `{"Tag":{"accept":[{` + members + "}]}}" }

test "an acceptance needs each of its three members once, and has no others" {
  members = each(
    `"in":"Size=S","found":1`,
    `"what":"gap","found":1`,
    `"what":"gap","in":"Size=S"`,
    `"what":"gap","in":"Size=S","found":1,"why":"brand"`,
    `"what":"gap","in":"Size=S","found":1,"found":2`,
    `"what":null,"in":"Size=S","found":1`,
    `"what":"gap","in":["Size=S"],"found":1`,
    `"what":"gap","in":"","found":1`,
    `"what":"gap","in":"Size=S, Size=L","found":1`,
  )

  expect read_files([accepting(members)]) fails json.Error { .. }
}

test "every file's acceptances are kept, and a value's spelling doesn't matter" {
  values = ["6.0", "null", "[ ]", `"\u0041"`, `{"r": 1.0, "g": 0, "b": 0}`]
  sources = values.map(value => accepting(`"what":"gap","in":"Size = S","found":` + value))
  acceptances = read_files(sources.map(it => it[..])).acceptances
  expect acceptances.map(it => it.found) == ["6", "null", "[]", `"A"`, `{"b":0,"g":0,"r":1}`]
}

test "there may be nothing to say" {
  rulebook = read_files([`{}`, `{"Tag":{}}`, `{"Tag":{"depends":{},"accept":[]}}`])
  expect rulebook.stated.is_empty() and rulebook.acceptances.is_empty()
}

// Two rules for one component: in two files, or in one that repeats a name at each level.
fn read_both(first: Str, second: Str, layout: Int) -> Rulebook {
  (before, after) = (`{"Tag":{"depends":{`, "}}}")
  if layout == 3 {
    return read_files([before + first + after, before + second + after])
  }

  between = [`}},"Tag":{"depends":{`, `},"depends":{`, ","][layout]
  read_files([before + first + between + second + after])
}

test "no rule is dropped, however the rules are laid out" {
  stated = read_both(`"gap":["Size"]`, `"radius":[]`, each(0..4)).stated
  expect stated.map((topic, axes) => "{topic.subject}: {axes.keys().join(",")}")
    == ["gap: Size", "radius: "]
}

test "a rule may be repeated, with its axes in any order" {
  stated = read_both(`"gap":["Size","State"]`, `"gap":["State","Size","State"]`, each(0..4)).stated
  expect stated.size == 1 and stated.all((_, axes) => axes.keys().sorted() == ["Size", "State"])
}

test "two sets of axes for one subject are refused" {
  other = each(`"gap":[]`, `"gap":["State"]`, `"gap":["Size","State"]`)
  expect read_both(`"gap":["Size"]`, other, each(0..4)) fails Conflict {
    topic: Topic { component: "Tag", subject: "gap" },
  }
}

test "two components may have different axes for one subject" {
  source = `{"Tag":{"depends":{"gap":["Size"]}},"Chip":{"depends":{"gap":[]}}}`
  expect read_files([source]).stated.size == 2
}
