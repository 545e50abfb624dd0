import ../../helpers { awkward, load }

test "it warns of undeclared contents, and of an allergen that's in nothing" {
  loaded = load(awkward)
  expect paragraphs(loaded, planning.plan(loaded)) == [
    "These have no declared contents, so nobody with an allergy gets them:\n  stock cube\n"
      + "Check their spelling, since a misspelled food gets past a dislike.\n",
    "Someone is allergic to these, but nothing is listed as containing them:\n  shellfish\n",
  ]
}
