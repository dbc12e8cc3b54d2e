import ./code { Blind }
import ./samples { board_of, says, small_answer, small_givens, small_remarks }

const first_row_known = board_of(["^^^^", "....", "....", "....", "...."])

const overlapping: List<Remark> = [
  says(0, "AB", :well, :tea, 1),
  says(1, "CD", :well, :cat, 1),
  says(2, "AD", :well, :tea, 1),
  says(4, "ABC", :well, :tea, 2),
]

test "a lead names the two neighbors whose views overlap, and leaves out the others" {
  lead = find_lead(first_row_known, overlapping) else panic("there's a lead")
  expect lead.evidence(overlapping) == [overlapping[0], overlapping[3]] and lead.size() == 2
  expect lead.step.blind == Blind { message: :tea, window: 2 } and not lead.step.is_raised
}

test "one neighbor is preferred to two, even for a later blind" {
  all = overlapping + [says(3, "D", :well, :doctor, 0)]
  lead = find_lead(first_row_known, all) else panic("there's a lead")
  expect lead.evidence(all) == [all[4]] and lead.step.blind.message == :doctor
}

test "nobody is named if two messages only have to be different" {
  lead = find_lead(board_of(["^^^^", "....", "....", "....", "^^^."]), overlapping)
  expect lead?.size() == 0
}

test "there's no lead if nothing is forced" {
  expect find_lead(first_row_known, overlapping[..3]) is none
}

test "following the leads fills in each open blind of the answer" {
  leads = walk_through(small_givens, small_remarks)
  expect leads.size == 11
  expect leads.all(lead => small_answer.is_raised(lead.step.blind) == lead.step.is_raised)
}
