import spanmark { Link, parse }
import ./helpers { flaws_of, messages }

test "a link may reach an earlier span, a later one, a point or its own span" {
  document = parse("<q#ask>Why?</q><q#reply to=#ask see=#note see=#reply>So.</q><n#note/>")
  expect document.spans[1].links == [
    Link { role: "to", target: "ask" },
    Link { role: "see", target: "note" },
    Link { role: "see", target: "reply" },
  ]

  positions = document.index_by_id()
  expect document.spans[1].links.map(link => positions[link.target]) == [0, 2, 1]
}

test "every broken link is reported" {
  expect messages("<a to=#x to=#y/>\n<b#z to=#Z/>") == [
    "1:1: there is a link to #x, but no span has that id",
    "1:1: there is a link to #y, but no span has that id",
    "2:1: there is a link to #Z, but no span has that id",
  ]
}

test "a mark isn't a link's target" {
  expect messages("<a~1></a~1><b to=#1/>")
    == ["1:12: there is a link to #1, but no span has that id"]
}

test "a link to an unfinished span isn't reported as broken" {
  expect messages("<a#x><b to=#x/>") == ["1:1: <a#x> is never closed"]
}

test "removing a link's target is noticed" {
  var document = parse("<a#x/><b to=#x/>")
  document.spans.remove(0)
  expect flaws_of(document) == [:broken_link(0, "x")]
  expect "{flaws_of(document)[0]}" == "span 0 links to #x, but no span has that id"
}
