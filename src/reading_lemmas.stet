// Why text that's put together from pieces is read as those pieces.
part of reading

pub proof fn digits_read_back(whole: Int, top: Int, bottom: Int) {
  require whole >= 0, top >= 0, bottom >= 0
  claim whole_in(decimal(whole)) == some(whole)
  claim number_in(decimal(whole)) == some(Ratio { top: whole, bottom: 1 })
  claim number_in(decimal(top) + "/" + decimal(bottom)) == some(Ratio { top, bottom })
  claim number_in(decimal(whole) + " " + decimal(top) + "/" + decimal(bottom))
    == some(Ratio { top: whole * bottom + top, bottom })

  // Each of the three numbers reads back, and the text is cut just where they were joined.
  decimal_back(whole)
  decimal_back(top)
  decimal_back(bottom)
  cut_join(decimal(top), '/', decimal(bottom))
  cut_join(decimal(whole) + " " + decimal(top), '/', decimal(bottom))
}

pub proof fn one_more_place(whole: Int, places: [u8], digit: Int) {
  require with_places(whole, places) is not none, 0 <= digit <= 9
  claim with_places(whole, places) is some(before)
    and with_places(whole, places + decimal(digit))
      == some(Ratio { top: before.top * 10 + digit, bottom: before.bottom * 10 })
}

pub proof fn decimal_reads_back(whole: Int, places: [u8]) {
  require whole >= 0
  claim decimal_in(decimal(whole)) == some(Ratio { top: whole, bottom: 1 })
  claim decimal_in(decimal(whole) + "." + places) == with_places(whole, places)
}

pub proof fn measure_reads_back(number: [u8], unit: [u8]) {
  require number_in(number) is not none, millilitres_in(unit) is not none
  claim measure_in(number + " " + unit) is some((count, millilitres))
    and number_in(number) == some(count)
    and millilitres_in(unit) == some(millilitres)
}

// Says that the text can be told from its neighbors, in a list that's joined by " + " or ", ".
pub spec fn is_term(text: [u8]) -> Bool {
  text.size > 0 and text[text.size - 1] != ' ' and not text.has('+') and not text.has(',')
}

pub proof fn measure_is_term(text: [u8]) {
  about measure_in
  claim if measure_in(text) is not none { is_term(text) }
}

pub proof fn terms_read_back(terms: [Text], separator: Str) {
  require separator == " + " or separator == ", "
  require terms.size > 0, every term in terms { is_term(term) }
  decreases terms.size
  claim terms.join(separator).text_parts(separator) == terms
  claim terms.join(separator).last() == terms[terms.size - 1].last()

  if terms.size > 1 {
    terms_read_back(terms[..terms.size - 1], separator)
    text_parts_join(terms[..terms.size - 1].join(separator), separator, terms[terms.size - 1])
  }
}

// Says that the terms come to exactly top / bottom millilitres.
pub spec fn come_to(terms: [[u8]], top: Int, bottom: Int) -> Bool {
  total_in(terms) is some(total) and total.bottom > 0 and total.top * bottom == top * total.bottom
}

pub proof fn one_more_term(
  terms: [[u8]],
  so_far: Int,
  term: [u8],
  count: Fraction,
  millilitres: Int,
) {
  require come_to(terms, so_far, 1), says_measure(term, count, millilitres)
  claim come_to(terms + [term], so_far * count.bottom() + count.top() * millilitres, count.bottom())
}

pub proof fn scoop_reads_back(scoop: Scoop, label: [u8]) {
  require says_measure(label, scoop.measure.count, scoop.measure.unit.size)
  claim says_scoop(decimal(scoop.times.value()) + " × " + label, scoop)
  claim is_term(decimal(scoop.times.value()) + " × " + label)

  decimal_back(scoop.times.value())
}

pub proof fn last_line_reads_back(heading: [u8], lines: [Text]) {
  require heading.ends_with("\n"), lines.size > 0, every line in lines { line.ends_with("\n") }
  decreases lines.size
  claim (heading + lines.join("")).ends_with("\n" + lines[lines.size - 1])

  if lines.size > 1 { last_line_reads_back(heading, lines[..lines.size - 1]) }
}

pub proof fn other_note_gives_no_servings(text: [u8], note: [u8]) {
  require ends_with_note(text, note), note.ends_with(" wanted.") or note.ends_with(" allowed).")
  claim not text.ends_with(" serving.\n") and not text.ends_with(" servings.\n")

  // The character before the period tells them apart.
  prove text[text.size - 3] == note[note.size - 2]
}
