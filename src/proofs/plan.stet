// Why looking in each line finds every lone CR and pasted break, and no other CR.
part of plan

proof fn lone_cr_stays_in_a_line(input: [u8]) {
  claim has_lone_cr(input) == any line in input.line_list() { line.has('\r') }

  end = input.find_or_end('\n')
  if end < input.size { lone_cr_stays_in_a_line(input[end + 1..]) }
}

proof fn pasted_break_stays_in_a_line(input: [u8]) {
  claim if has_pasted_break(input) {
    any line in input.line_list() { has_pasted_break(line) }
  }

  end = input.find_or_end('\n')
  if end < input.size { pasted_break_stays_in_a_line(input[end + 1..]) }
}
