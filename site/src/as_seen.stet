// Changes that the secretary decided on while a form or a question was open. Another tab can work
// meanwhile, so each is refused unless what she saw still holds.
import page
import widgets/toasts
import ./desk
import ./example
import ./rescue
import ./rules/exchange { Change }
import ./rules/village { Refusal, Village }

// It has to be the village that the form was opened on, and `look` has to give what it did then.
pub fn change<T: Equal + Copy>(
  opened: Village,
  look: pure fn(Village) -> T,
  make_change: pure fn(edit Village) fails Refusal,
) -> ignorable Bool {
  desk.change(it => {
    is_as_seen = it.is_same_as(opened) and look(it) == look(opened)

    // The change's own refusal comes first, since it says more.
    make_change(edit it)
    if not is_as_seen { fail Refusal.out_of_date }
  })
}

pub fn agree(opened: Village, changes: [Change]) -> ignorable Bool {
  claim never uses Village.set_season except [exchange.agree, example.village]
  claim never uses exchange.outcome except [exchange.agree]
  claim if result { exchange.agree(_, changes) returned _ }

  // Its own check says whether the changes still fit the plan.
  change(opened, _ => true, it => exchange.agree(edit it, changes))
}

// What she's warned will go, if another village takes this one's place.
pub data Loss { village: Village, has_unreadable: Bool }

pub live at_stake = Loss { village: desk.village, has_unreadable: rescue.is_needed }

// It's refused if she would lose anything other than what she was warned of.
pub fn replace_village(warned: Loss, take other: Village) -> ignorable Bool {
  if not warned.has_unreadable and not rescue.texts().is_empty() {
    toasts.show(Refusal.out_of_date.message(), kind: :error)
    return false
  }

  other.set_stamp(page.uuid())
  if not change(warned.village, it => copy it, it => it = copy other) { return false }
  if warned.has_unreadable and not desk.has_failed_to_save { rescue.forget() }
  desk.open_year(0)
  true
}
