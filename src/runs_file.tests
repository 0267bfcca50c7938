import ./helpers { complaint }

fn runs_complaint(file: Str) -> Text { complaint(parse, file) }

test "reads a name and its points, over several lines" {
  expect parse("# Class 7\nZoë van Dam: 1,1 2,1\n  4,-1\n\nBo :\n") == [
    StudentRun {
      name: "Zoë van Dam",
      points: [Point { x: 1, y: 1 }, Point { x: 2, y: 1 }, Point { x: 4, y: -1 }],
    },
    StudentRun { name: "Bo", points: [] },
  ]
}

test "a file with no run in it is a mistake" {
  expect runs_complaint(each("", "\u{feff}", "\n \t\r\n", "# Class 7\n  # Ada: 1,1\n"))
    == "0: there are no runs (# begins a comment)"
}

test runs_complaint {
  "Ada:"                => "no mistake"
  "Ada: 1,1\n2,1"       => "2: expected a name, a colon and a space, and then the run's points"
  "Ada 1,1\n  Bo: 1,1"  => "1: expected a name, a colon and a space, and then the run's points"
  ": 1,1"               => "1: expected a name before the colon"
  "Ada: 1,1\n  Bo: 1,1" => `2: expected two whole numbers such as 3,4, but found "Bo:"`
  "Ada: 1,1 2,1,3"      => `1: expected two whole numbers such as 3,4, but found "2,1,3"`
}
