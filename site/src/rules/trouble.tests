import ./examples { first_draft }
import ./sea { Sea }

test "neighboring months make one spell" {
  for sea in Sea.all {
    for trouble in Trouble.all {
      found = spells(Life(first_draft(sea), sea), trouble)
      for index in 1..found.size { expect found[index].from > found[index - 1].to + 1 }
    }
  }
}
