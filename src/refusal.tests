fn message(refusal: Refusal) -> Text { refusal.text() }

test message {
  :bad_surprise(0)      => "Surprise 1 has to be a line of the story that follows its setup."
  :bad_refrain(1)       => "Each occurrence of refrain 2 has to be lines of the story."
  :bad_picture(2)       => "Picture 3 has to belong to a line of the story."
  :pictures_dont_fit(3) => "Line 4 and its pictures don't fit on two facing pages."
}
