// Each diner has a color, which follows them from the receipt to their plate and their slip.
import ./bill { Diner }
import ./dinner
import ./monograms { monograms_of }

live names = dinner.bill.diners.map(diner => diner.name)
live monogram_by_seat = monograms_of(@names)

// Steps of about the golden angle keep neighbors' colors far apart, however many there are.
pub fn hue_of(diner: Diner) -> Int { Int(diner.id).floor_mod(360) * 137 % 360 }

pub view DinerBadge(diner: Diner) {
  seat = dinner.bill.seat_of(diner.id) else return

  <span class="avatar diner-badge colored" style.--hue={hue_of(diner)} aria-hidden="true">
    {@monogram_by_seat[seat]}
  </span>
}
