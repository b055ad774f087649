import ./dials { Dials }
import ./helpers { run_sitting }

test "the left pair speaks first, and the right pair has to answer" {
  var sitting = Sitting(:bell, 1)
  run_sitting(edit sitting, 2.3, Dials {})
  expect remark(sitting, :left) == "Snip." and remark(sitting, :right) is none
  run_sitting(edit sitting, 1.5, Dials {})
  expect remark(sitting, :left) is none and remark(sitting, :right) == "Just evening it up."
}

test "the commentary tells of a truce, and of the sneeze that ends it" {
  var sitting = Sitting(:bell, 1)
  var told = List<Text>()
  while sitting.scene != :sneezing {
    run_sitting(edit sitting, 0.25, Dials { curliness: 0, rivalry: 0 })
    line = commentary(sitting, "Pip")
    if told.last() != line { told.push(line) }
  }

  expect told[0] == "Just a trim, please." and told[2].starts_with("Snip 2: Cobalt takes ")
  expect told[told.size - 2..] == ["They agree. Nobody move.", "Pip sneezes."]
}
