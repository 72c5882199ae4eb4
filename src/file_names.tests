test for_plan {
  "Zoë"       => "Zoë.json"
  "roll 12/7" => "roll 12%2F7.json"
  "100%"      => "100%.json"
  "50%25"     => "50%25.json"
  "a%2Fb"     => "a%252Fb.json"
  "a%252Fb"   => "a%25252Fb.json"
}

test "every plan's file is the file of the name that it's listed under" {
  var stems: List<Text> = [""]
  for _ in 0..4 {
    stems = stems.flat_map(stem => ["%", "25", "2F", "2f", "2", "é"].map(more => stem + more))
    for stem in stems {
      expect plan_in("{stem}.json").map(name => for_plan(name)) == "{stem}.json"
    }
  }
}

// The proofs only cover calls that return.
test "any name has a file" (name: Text) { expect plan_in(for_plan(name)) == name }
