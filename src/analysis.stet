// Surveys each of an archive's collections, and advises on it.
import ./advice { Advice, Allowance }
import ./archive { Archive }
import ./specimen { Specimen }
import ./survey { Survey, WrongAnswer }

// Python gave a wrong answer for this collection, or none at all.
pub type Unfinished { collection: Text, wrong: WrongAnswer? }

pub fn Unfinished.message(self) -> Text {
  wrong = @wrong else return "the analysis of {@collection} didn't finish"
  "the analysis of {@collection} was wrong: {wrong.message}"
}

spec fn is_advice_on(advice: Advice, specimens: [Specimen]) -> Bool {
  advice.entries.size == specimens.size
    and every at, entry in advice.entries { entry.finding.specimen == specimens[at] }
}

pub fn advise(archive: Archive, allowance: Allowance?) -> List<(Text, Advice)> {
  // **None left out.** Each collection's advice is under its own name, and on its own records.
  spec collections = archive.collections.entry_list()
  claim if succeeds {
    result.size == collections.size and every at, it in collections {
      result[at].0 == it.key and is_advice_on(result[at].1, it.value)
    }
  }

  // With an allowance, every collection's advice has it added, and without one, none does.
  claim if succeeds {
    every pair in result {
      pair.1.allowance == allowance
        and (allowance is none or any Advice.plus(_, _) returned sums { sums == pair.1 })
    }
  }

  var all_advice = List<(Text, Advice)>()
  for collection, specimens in archive.collections {
    survey = Survey.of(specimens) catch e {
      fail match e {
        WrongAnswer(wrong) => Unfinished { collection, wrong }
        NoAnswer(_) => Unfinished { collection, wrong: none }
      }
    }

    advice = Advice.of(survey)
    all_advice.push(
      (collection, if allowance is some(meters) { advice.plus(meters) } else { advice })
    )
  }

  all_advice
}
