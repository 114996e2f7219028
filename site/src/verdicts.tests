// Only consistency is measured on the repeats. The lean is measured on every grade, so nothing
// that's said of the references may be said of the repeats.
test "each steady verdict says that the repeats agreed, and then how all the grades stood" {
  for verdict in Verdict.all.filter(it => it is not (:inconsistent | :untested)) {
    sentences = meaning(verdict).split_text(". ").list()
    expect sentences[0].starts_with("The repeats agreed") and not sentences[0].contains("reference")
    expect sentences[1].starts_with("As a whole, the grades")
      and sentences[1].contains("references")
    expect not sentences[1..].any(sentence => sentence.lower_ascii().contains("repeat"))
    expect sentences[1].contains("below") == (verdict is :strict)
    expect sentences[1].contains("above") == (verdict is :generous)
    expect sentences[1].contains("close to") == (verdict is :on_the_mark)
  }
}
