// Takes apart the sentences that explain a plan's compromises.

import /pageturns { Plan }

// Returns the index of each picture that's said to be left out, and the reason that's given.
pub fn dropped_pictures(planned: Plan) -> List<(Int, Text)> {
  planned.compromises.filter(compromise => compromise.kind is :picture_dropped).map(compromise => {
    (subject, reason) = compromise.explanation.cut_text(" is left out ")
    number = subject.trim_prefix("Picture ").cut(',').0.to_int() else panic("no picture is named")
    (number - 1, copy (reason else panic("no reason is given")))
  })
}

// Returns the sentence without its numbers.
pub fn wording_of(sentence: Str) -> Text {
  sentence.words().filter(word => not word[0].is_digit()).join(" ")
}

// Returns just the sentence's numbers, in order, with spaces between them.
pub fn figures_in(sentence: Str) -> Text {
  bare = sentence.trim_suffix(".").replace("-", " ").replace(",", "")
  bare.words().filter(word => word.to_float() is not none).join(" ")
}
