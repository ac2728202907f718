import ./helpers { Spelling, backlog_header, spelled }

fn milestones(rows: Str) -> Text {
  found = parse("{backlog_header}{rows}") catch e { return e.message }
  found.map(milestone => "{milestone.name}={milestone.items_left}").join(" ")
}

expect milestones("a,\nb,Pilot\nc,Launch") == "Pilot=2 Launch=3"

test "a milestone needs everything down to its last item" {
  expect milestones("a,launch\nb,Pilot\nc,\nd,Launch") == "Pilot=2 Launch=4"
}

test "the end of the backlog is always forecast" {
  expect milestones("a,Pilot\nb,") == "Pilot=1 (whole backlog)=2"
  expect milestones("a,\na,") == "(whole backlog)=2"
}

test "an empty backlog or a blank item is refused" {
  expect milestones("") == "there are no items to forecast"
  expect milestones("a,\n,Pilot") == "line 3: item can't be blank"
}

// Labels that have the same number are one milestone.
table Label  | cell: Str     | milestone: Int {
  blank      | ""            | 0
  spaces     | "  "          | 0
  pilot      | "Pilot"       | 1
  loud_pilot | "PILOT"       | 1
  cafe       | "Caf\u{e9}"   | 2
  split_cafe | "cafe\u{301}" | 2
  plain_cafe | "Cafe"        | 3
  two_words  | "R1 1"        | 4
  one_word   | "R11"         | 5
}

test "matches a backlog that's worked through an item at a time" (
  first: (Label, Spelling),
  rest: List<(Label, Spelling)>,
) {
  var to_do = [first] + rest, done = 0, expected = List<Text>()
  rows = to_do.map(((label, spelling)) => "a,{spelled(label.cell, spelling)}\n").join("")
  while not to_do.is_empty() {
    (label, spelling) = to_do.remove(0)
    done += 1
    if label.milestone == 0 {
      if to_do.is_empty() { expected.push("(whole backlog)={done}") }
    } else if to_do.all(later => later.0.milestone != label.milestone) {
      expected.push("{spelled(label.cell, spelling)}={done}")
    }
  }

  expect milestones(rows) == expected.join(" ")
}

// Each row lists, with spaces between, the ways to write what a reader takes for one character.
table Glyph  | forms: Str {
  dash       | "- \u{2010} \u{2011} \u{2012} \u{2013} \u{2014} \u{2015} \u{2212}"
  apostrophe | "' \u{2018} \u{2019}"
  quote      | "\" \u{201c} \u{201d}"
  letter_i   | "i I \u{131} \u{130} I\u{307} i\u{307}"
  acute_i    | "\u{ed} \u{cd} i\u{301} \u{131}\u{301} \u{130}\u{301}"
  low_dot_i  | "\u{1ecb} I\u{323} \u{131}\u{323} \u{130}\u{323}"
  letter_z   | "z Z"
  dotted_z   | "\u{17c} Z\u{307}"
}

type Name = List<Glyph> where 1 <= it.size <= 3
type Names = List<Name> where 1 <= it.size <= 3

// An item picks one of the names, and a form for each of that name's characters.
data Mention { name: u8, forms: [u8; 3] }
type Mentions = List<Mention> where it.size >= 1

test "a milestone runs to its last item, however each item writes it" (
  names: Names,
  mentions: Mentions,
) {
  named = mentions.map(mention => names[Int(mention.name) % names.size])
  var rows = "", expected = List<Text>()
  for at, name in named {
    var written = ""
    for i, glyph in name {
      forms = glyph.forms.words().list()
      written.add(forms[Int(mentions[at].forms[i]) % forms.size])
    }

    rows.add("a,\"{written.replace(`"`, `""`)}\"\n")
    if not named[at + 1..].has(name) { expected.push("{written}={at + 1}") }
  }

  expect milestones(rows) == expected.join(" ")
}

test "a blank row isn't an item, and an item of several lines is just one" {
  expect milestones("a,\n\n,\n\"b\nc, d\",Pilot\n,\n") == "Pilot=2"
}

test "a space or a mark that can't be seen doesn't split a milestone" {
  pasted = each("Staff\u{a0}pilot", "Staff  pilot", "Staff pilot\u{200e}")
  expect milestones("a,{pasted}\nb,\nc,Staff pilot") == "Staff pilot=3"
}

test "a cell that looks blank names no milestone" {
  expect milestones("a,\u{200b}") == "(whole backlog)=1"
}

test "the headings of a second export aren't an item" {
  expect milestones("a,Pilot\nitem,milestone\nb,Launch") == "line 3: the headings are repeated here"
}

test "an item that names the whole backlog doesn't end it early" {
  expect milestones("a,(whole backlog)\nb,") == "(whole backlog)=2"
}
