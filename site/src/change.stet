// How the face that's wished for differs from the one that the picture has carved.
import ./calendar { Day, last_day }
import ./face { Cut, earlier_days_are_left_alone, first_day_of, made_on }

// Only the first `kept` cuts stay in the pumpkin, and `day` is the first that loses any.
pub data Loss { kept: Size, day: Day }

pub data Change {
  // The first day that's different, or the day after the last if none is.
  first_day: Int,
  // What has to be taken out of the pumpkin, before any cuts are added.
  loss: Loss?,
  // Whether the new face does more than add to the old one.
  takes_cuts_back: Bool,
}

pub fn Change.between(carved: [Cut], wished: [Cut], is_new_pumpkin: Bool) -> Change {
  claim 0 <= result.first_day <= last_day + 1
  claim every day: Day {
    if made_on(wished, day) != made_on(carved, day) { result.first_day <= day }
  }

  shared = shared_start(carved, wished)
  proof earlier_days_are_left_alone(carved[..shared], carved[shared..], carved)
  proof earlier_days_are_left_alone(carved[..shared], wished[shared..], wished)
  first_loss = if is_new_pumpkin { 0 } else { first_day_of(carved[shared..]) }
  Change {
    first_day: min(first_loss, first_day_of(wished[shared..])),
    // A face that loses a Halloween cut is carved again from the start.
    loss: Day.of(first_loss).map(day => Loss { kept: if day == 0 { 0 } else { shared }, day }),
    takes_cuts_back: shared < carved.size,
  }
}

// How many cuts two faces begin with that are the same.
fn shared_start(a: [Cut], b: [Cut]) -> Size {
  claim result <= min(a.size, b.size) and a[..result] == b[..result]
  claim if b.starts_with(a) { result == a.size }

  var count = 0
  while count < min(a.size, b.size) and a[count] == b[count] { count += 1 }
  count
}
