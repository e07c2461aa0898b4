fn summary(rows: Str) -> Text {
  manifest = Manifest.read("table,parent,max_step\n{rows}") catch e { return e.reason }
  manifest.tables.map(entry => "{entry.name} {entry.parent else -1} {entry.max_step}").join("; ")
}

test "parents come first, and pass on their max_step" {
  expect summary("c,b,\n,,\nd,a,\n b , a ,1.5\na,,4") == "a -1 4; d 0 4; b 0 1.5; c 2 1.5"
}

test summary {
  ""                  => ""
  "a,,"               => "the base table a needs a max_step"
  "a,,-1"             => "the max_step of a isn't a number of 0 or more"
  "a,,big"            => "the max_step of a isn't a number of 0 or more"
  "a,,1\na,,2"        => "a is listed twice"
  "a,b,1"             => "b, the parent of a, isn't listed"
  "a,a,1"             => "the parents of a go around in a circle"
  "a,,1\nb,c,\nc,b,"  => "the parents of b go around in a circle"
  "spark/base.csv,,0" => "spark/base.csv -1 0"
}

test "a table can't be outside the folder, or be one of calflow's files" {
  name = each(
    "",
    "/a",
    "../a",
    "./a",
    "a//b",
    "a/",
    "calflow.csv",
    "calflow-review.csv",
    ".calflow/x",
    "a/.calflow-draft",
  )
  expect summary("{name},,1") == "`{name}` can't name a table"
}
