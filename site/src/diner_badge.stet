// Each diner has a color, which follows them from the receipt to their plate and their slip.
import avatar { Avatar }
import ./bill { Diner }

// Steps of about the golden angle keep neighbors' colors far apart, however many there are.
pub fn hue_of(diner: Diner) -> Int { Int(diner.id).floor_mod(360) * 137 % 360 }

pub view DinerBadge(diner: Diner) {
  <Avatar
    name={diner.name}
    class="diner-badge colored"
    style.--hue={hue_of(diner)}
    aria-hidden="true"
  />
}
