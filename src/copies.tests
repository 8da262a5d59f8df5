import random
import ./costs { Cost }
import ./measures
import ./samples { crowd, crowded_length, even_weights, person, span }

test "each span is put with its copies, in the text's order" {
  (early, late) = (span(0, 10), span(5, 8))
  plan = plan_for([person("Ann", [late, early, late]), person("Bo", [early, late, late])])
  expect plan?.group_of == [[1, 0, 2], [0, 1, 2]]
}

test "annotations that differ at all are left to the search" {
  spans: List<Span> = [span(0, 10), span(0, 10), span(20, 30)]
  changed = each(span(0, 10), span(21, 30), span(20, 31), span(20, 30, "y"))
  expect plan_for([person("Ann", spans), person("Bo", spans[..2] + [changed])]) is none
  expect plan_for([person("Ann", spans), person("Bo", spans[1..])]) is none
}

// align doesn't search for these, but the parts of a text that people agree on are like them.
test "the search finds no disagreement between identical annotations either" (seed: u32) {
  var rng = random.new(seed)
  original = crowd(edit rng, 1, 12)[0]
  annotators = List.filled_by(rng.between(2, 9), at => {
    var spans = original.spans + original.spans.first_items(2)
    rng.shuffle(edit spans)
    Annotator { name: "{at}", spans, reviewed: if at % 2 == 0 { original.reviewed } else { none } }
  })

  sheets = CheckedText.new(crowded_length, annotators).sheets
  plan = search.find_plan(sheets, even_weights, 0)
  expect plan.is_lowest
  expect measures.measure(sheets, even_weights, groups.collect(plan), true).cost == Cost {}
}
