// Why looking for a CR in each line finds the lone ones, and no others.
part of plan

proof fn lone_cr_stays_in_a_line(input: [u8]) {
  claim has_lone_cr(input) == any line in input.line_list() { line.has('\r') }

  end = input.find_or_end('\n')
  if end < input.size { lone_cr_stays_in_a_line(input[end + 1..]) }
}
